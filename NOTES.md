# Notes

## Open questions
- **How long is a day?** The spec says "each day", but a trainee can't wait a real week for a diary. The service plays the days by itself, one every 10 seconds. `DAY_SECONDS=86400` makes them real days.
- **Are the figures close enough to the team's own?** The spec gives none, so the fuels, dishes, old stoves and heat coefficients are invented. They give the usual trade-offs, and aren't fitted to measurements.
- **Do players share the households, or see each other's work?** Here they don't. Each player has a private copy of the same households.
- **Should just anyone be able to join?** Here anyone who can reach the server can, about 600 at once from one address. An account at its quotas holds about 45 MB, and once memory is full, everyone's days stop until something is deleted. Invitations, or a cap on accounts, would prevent that.
- **Should a stove be scored before all six households have had it?** Here a missing household counts as 0, so deleting a loan that lost fuel raises the score. There could be no score until all six have had their four weeks.
- **Should the score be rounded only once?** Here each percentage is rounded and then their mean is, so a mean of 21.1 can score 20.
- **Which loan should count after the model is changed?** Here it's the longest to each household, and the oldest of those, so a player has to delete that loan to be scored by the new model. The newest of four weeks could count instead.
- **Should a cook wait over an hour if she has the time?** Here she doesn't, so Mwende gives up on githeri that would be done in 191 of her 200 minutes. She could wait for as long as it can still be ready in time.

## Rules that must always hold
1. I'm credited with savings only for meals that were really cooked on my stove.
2. The heat that reaches the pot, the walls and the air never exceeds what the fuel gave.
3. Every rejection names the dish, and a need that my stove really failed to meet.
4. My diary adds up: each day of a loan is in it once, and what's written is never rewritten.
5. A household has only one of my stoves at a time, so no meal is counted twice.
6. Nobody else can see or change my prototypes, loans or diaries.
7. A loan is always of the prototype that I lent, with its design, so no stove is credited with another's meals.
8. A loan that has come back never goes out again.
9. No day is played before it has ended, or beyond the days that were agreed.

## Other rules
- A meal is one dish in one pot, and the stove starts cold. There are three a day.
- The bench test boils five liters in a 28 cm sufuria over dry, split wood, whether or not that pot fits the stove. It gives an efficiency even if the water never boils.
- Rain and guests depend only on the household and the day of the loan, so every prototype faces the same days.
- A cook complains only of the first need that isn't met, in this order: the pot fits, the base is steady, the fuel fits, enough heat, gentle heat, ready in time, smoke, leaving the fire, and thrift.
- She rejects a stove on sight for the first three. The next two fail the dish. She gives up on a weak fire if the dish hasn't begun to cook within an hour. With the last four the meal is still cooked on the new stove, and its savings count.
- After a failure or a grumble, she rejects the stove for that dish for her `days_before_retry`, times the number of such letdowns. A new loan starts with no grudges.
- She doesn't hold the new stove to a schedule that her old one would miss that day. Her old stove's time is then the limit, and a reason gives both.
- A meal's savings are what the old stove would have burned on that same meal, less what the new one did. They can be negative. A failed dish saves nothing, and its fuel is reported as wasted.
- One prototype can be with several households at once. Lending it to the same household again adds nothing to its score.
- Days that end while the server is down are played when it's back. A recall drops the day that's under way. A loan keeps the day length that it began with.
- `GET /loans` lists the newest first, 50 to a page unless `limit` asks for 1 to 200.
- A player can keep 1,000 prototypes and 500 loans. A prototype's name has 1 to 80 characters.
