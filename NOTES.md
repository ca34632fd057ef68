# Notes

## Rules that must always hold
1. I'm credited with savings only for meals that were really cooked on my stove.
2. The heat that reaches the pot, the walls and the air never exceeds what the fuel gave.
3. Every rejection names the dish, and a need that my stove really failed to meet. A cook never holds one mealtime's timing against another, or faults a load that outlasts the dish.
4. My diary adds up: each day of a loan is in it once, and what's written is never rewritten.
5. No day is played before it has ended, or beyond the days that were agreed, and a loan that has come back never goes out again.
6. A household has only one of my stoves at a time, so no meal is counted twice. Households in different villages are different kitchens, even with the same id.
7. A loan is always of the prototype that I lent, with its design, so no stove is credited with another's meals.
8. Nobody else can see or change my prototypes, loans, diaries or results, not even a village's author.
9. A score always speaks for all of its village's households, or for all of the original six, and for no other kitchen, so leaving one out never earns me a number. Each household's result comes from my latest four-week loan of that stove to it, and names that loan.
10. A village is never edited, and only its author can delete it.
11. An entry has figures that my stove really earned there. Only I and the author can see it, and it shows her nothing else of mine. It stays as it was handed in, until I hand in another there, or my account or the village is deleted.
12. A correction is made whole or not at all.
13. The bench test that I'm shown is always of the measurements that I'm shown.
14. While a join code is set, nobody gets an account without it.
15. No player can take more of the server's memory than README.md says, whatever she sends. If someone must be refused, it's she alone.
16. A repeat under the same idempotency key is never done twice, for as long as the key lasts.

## Other rules

### Meals
- A meal is one dish in one pot, and the stove starts cold. There's one at each of the household's mealtimes.
- The bench test boils five liters in a 28 cm sufuria over dry, split wood, whether or not that pot fits the stove. It gives an efficiency even if the water never boils.
- Rain and guests depend only on the household's id, its `rainy_days_percent` and the day of the loan, so every prototype faces the same days. Guests come on about one day in ten, and eat three portions.
- A cook rejects a stove on sight for the first three of her needs. The next two fail the dish. With the last four the meal is still cooked on the new stove, and its savings count.
- She waits an hour for a dish to begin cooking, and no longer, even if it could still be ready in time.
- She doesn't hold the new stove to a schedule that her old one would miss that day. Her old stove's time is then the limit, and a reason gives both.
- She can leave a fire if one load lasts as long as she's away, or as long as the dish takes on the new stove.
- A reason for `clean_air` or `thrift` ends with the percentage that she puts up with.
- A grudge covers its dish in any pot, and she gives the latest of the letdowns that count as her reason. A new loan starts with no grudges.
- A meal's savings are what the old stove would have burned on that same meal, less what the new one did. They can be negative.

### Loans and results
- Each player has a private copy of every household, and one prototype can be with several households at once.
- Days that end while the server is down are played when it's back. A recall drops the day that's under way.
- "Lent last", and "the earlier entry" in a tie, go by the order of the requests, even if the server's clock was set back between them. An entry that replaced another counts from when it was itself handed in.
- While I have any loan in a deleted village, I can read my results there for any of my prototypes. Once I have none, they answer 404.
- An author can hand in to her own village.

### Requests
- `GET /loans` and `GET /villages` list the newest first, 50 to a page unless `limit` asks for 1 to 200.
- A player can keep 1,000 prototypes, and 500 loans in all villages together. One who has 2,000 entries can still replace one.
- An empty `village` is an unknown one, and doesn't mean the original six.
- A correction's values are checked after its prototype is found and before its loans are counted, so 404 comes before 400, and 400 before 409. A measurement that the prototype already has can be sent while it has loans.
- White space in a name is what Unicode calls White_Space, so a zero-width space isn't. Accepted text is kept as it was sent.
- The join code is checked before the name and the password, so a refusal doesn't tell whether a name is taken. A `code` that's missing or isn't text counts as a wrong guess, and a right one doesn't count.
- All addresses together get 600 wrong codes, and then one every 6 seconds, as at one player's password. So guessers on many networks can hold up joining.

### Data from older builds
- A loan that's out at an upgrade follows the new rules from its next day. A saved letdown that they wouldn't have faulted no longer counts toward a grudge, and a new rejection for an old letdown is in today's words.
- A name or a story that was saved before there was a rule for its characters works everywhere. A correction that leaves `name` out keeps such a name, and one that sends it again gets 400.
