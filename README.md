# Stoves That Get Used

A game for training cookstove designers, played over HTTP with JSON. You design a stove and lend it to six invented Kenyan households. Each day the server follows the heat into every meal, and each cook picks your stove or her old one. You save fuel only when she picks yours, so the most efficient stove on the bench can score nothing.

## Running it

    stet build
    tmp/main

It listens on `HOST` and `PORT` (127.0.0.1 and 8080), and keeps its data in the folder `DATA` (data). A game day lasts `DAY_SECONDS` (10), which can be 1 to 86400.

**Set `JOIN_CODE` whenever others can reach the server.** Without it anyone can join. A full account takes roughly 50 MB of memory, and once memory is full, everyone's days stop until something is deleted.

With it set, `POST /join` needs exactly that text as `code` in its body, and otherwise answers 403 `bad_join_code`. Players who have joined don't need it again, so you can change it at any restart. The server won't start if it's set but empty.

Wrong codes are limited as wrong passwords are. After five, an address waits 1.5 seconds for each try, and after 30 it waits 30 seconds. Tries that pile up meanwhile get 429, even with the right code.

## Playing

Meet the households, sign up, and build a stove. Put the token and the ids that come back in place of TOKEN, PROTOTYPE and LOAN.

    curl 127.0.0.1:8080/households
    curl 127.0.0.1:8080/join --json '{"name": "ann", "password": "a long password"}'
    curl 127.0.0.1:8080/prototypes -H 'Authorization: Bearer TOKEN' --json '{"name": "Moto", "design": {"wall_mm": 20, "firebox_cm": 13, "air_opening_cm2": 60, "pot_gap_mm": 12}}'
    curl 127.0.0.1:8080/loans -H 'Authorization: Bearer TOKEN' --json '{"prototype": "PROTOTYPE", "household": "akinyi"}'

A week takes 70 seconds. Then read her diary, and see how the stove is doing:

    curl 127.0.0.1:8080/loans/LOAN/diary -H 'Authorization: Bearer TOKEN'
    curl 127.0.0.1:8080/prototypes/PROTOTYPE/results -H 'Authorization: Bearer TOKEN'

> I cooked 6 of our 21 meals on your stove. We burned 17.8 kg of fuel (usually 20.3 kg) and waited 867 minutes for our food (usually 836).
>
> For ugali she needs a stove that won't tip: her 38 cm pot rocks on a base of 170 mm.

A prototype's **score** is the percentage of fuel that it saves in a loan's first four weeks, less what its failed dishes waste, averaged over all six households. There's a score only while all six have a loan of it with at least 28 days played. Until then the results leave `score` out, and `waiting_for` lists the households that are missing. Each household's percentage is rounded toward zero, and then so is their average, so 12.9 is 12 and -12.9 is -12. Anything over 35 is very good.

A household's row shows as soon as it has a loan, and its `loan` says which one. That's the one lent last among those with at least 28 days played. If none has 28, it's the one with the most days, and of those the one lent last. Saved meals are never worked out again, so after the model's figures are changed, lend the stove again to bring its results up to date.

| Measurement | Range | Too little | Too much |
|-|-|-|-|
| `wall_mm` | 2 to 120 | leaks heat, smokes, tips over | soaks up a quick meal's heat |
| `firebox_cm` | 8 to 40 | is weak, won't take branches, needs feeding | scorches food, swallows small pots |
| `air_opening_cm2` | 10 to 500 | chokes and smokes | cools the flame, won't turn down |
| `pot_gap_mm` | 3 to 100 | smothers the flame | lets the heat miss the pot |

At each meal your stove is `used` (perhaps with a grumble), `failed` (she starts the dish again on her old stove) or `rejected` (she never lights it).

| Route | What it does |
|-|-|
| `GET /households` | Their stories, pots, fuel, schedules and old stoves |
| `POST /prototypes`, `GET /prototypes` | Builds a stove, or lists yours, with a bench test of each |
| `GET /prototypes/:id/results` | Its score, and its first four weeks with each household |
| `POST /loans` | Lends a `prototype` to a `household` for 1 to 12 `weeks` (4 if left out) |
| `GET /loans`, `GET /loans/:id` | Progress and totals. The list takes `limit`, and its `next` as `from` |
| `GET /loans/:id/diary` | Each week's fuel, waiting, failed dishes, rejections and grumbles |
| `GET /loans/:id/days/:day` | One day's meals, and where their heat went on each stove |
| `POST /loans/:id/recall` | Takes the stove back early, and keeps the diary |
| `DELETE /loans/:id`, `DELETE /prototypes/:id` | Deletes a loan with its diary, or a prototype that has no loans |
| `POST /join`, `POST /login`, `POST /logout`, `DELETE /me` | Accounts |
| `GET /healthz` | Whether the server is up |

## What's proved, and what isn't

**Proved of every meal of a loan**
- Each day has that household's meals for that day. Each is worked out for the loan's own design and for that household's old stove, on the same potful.
- The heat that reaches the pot, the walls and the air never exceeds what was in the fuel that the meal is charged for. With the smoke, it adds up to exactly what the fuel gave, and the meal is charged for just that fuel, rounded up to a gram.
- A meal counts as cooked on your stove only if the dish came out, and the cook's checks of the pot, the base and the fuel passed. A failed dish wastes just what your stove burned under it.
- Every rejection, failure and grumble names its meal's dish, and a need whose check your stove fails for that dish on the day that's cited.
- A grudge lasts as long as NOTES.md says, and rejections don't prolong it. A cook with no grudge complains of the first check that fails, and uses your stove without a word if none does.

**Proved of what you read**
- Savings come only from meals that were cooked on your stove. Less the fuel wasted on failed dishes, they equal the usual fuel minus the fuel burned.
- The diary has each day once, in its own week. The weeks' meals, fuel, savings and waiting add up to the loan's total.
- A week lists all of its failed dishes, rejections and grumbles by dish and need, with the right counts, and no others.
- There's a score just when all six households have a loan of that prototype with 28 days played, and `waiting_for` has just those that don't.
- Each household with a loan of that prototype has a row. The row has the figures of the loan that it names, which is chosen as above, taking the highest id as the one lent last.
- The score is worked out as above, from the six percentages shown. It can't be above 0 unless a meal was cooked on the stove.

**Proved of every route and job**, and also checked at each change to the data
- Players change only their own rows. A prototype isn't altered, or deleted while it has loans.
- A new loan has the design of one of your prototypes. It keeps that prototype and design, its household, its start and its day length.
- Days that were played are never changed, and a loan that has come back never goes out again or gains a day.
- No day is played before it has ended, or beyond the loan's `days_agreed`.

**Also proved**
- The heat model can't crash, whatever the design, dish, pot and fuel.
- When a loan catches up with the clock or is recalled, it plays each of its agreed days that has ended, and no other. Its `next_day_ends` is just when the next one can be played.
- Only `POST /join` makes an account. While there's a join code, it does so only after the library's password check has passed for that request.
- A saved prototype or loan can only be opened for its owner.
- A loan's page, its diary and its days, and the refusals of those, don't depend on another player's prototypes or loans. That says nothing of how long a reply takes.

**Where the proofs stop**
- They trust the library's store and sign-in, and are about calls that return. Outside the heat model, that nothing crashes is only tested.
- They take the cook's nine checks and each household's calendar as given.
- They end at the functions that work out a total, a diary or a score. Calling those for the right player, and putting their answers in the JSON, is only tested.
- Saved meals aren't worked out again. So if the model's figures are changed, what's proved of every meal applies to the loans that begin after that.

**Only checked at each change to the data**
- A household has only one of a player's stoves at a time.
- A player's prototypes and loans are within the quotas.

**Only tested**
- The physics' trade-offs, the menus, rain and guests, and each need's threshold and place in the order.
- That a cook gives up only on a dish that wouldn't begin to cook within her hour.
- The words and figures in a complaint's reason and in a diary's entry.
- That a later loan gets a higher id, and the order of the results' rows and `waiting_for`.
- The pages of `GET /loans`, and that the lists, the results and the writes give away nothing of other players.
- That `JOIN_CODE` is read, that just its exact text passes the check, that guesses are limited, and that it's in no reply or log.
- That the days are played on time, through crashes, disk faults and a restart with another `DAY_SECONDS`.

The model's figures are invented, and haven't been compared with measurements of real stoves.

## The code

In src/, each line builds on the ones before it.
- **Physics:** stove, kitchen, heat, fire, cooking, bench.
- **Cooks:** village, cast (the six households), needs, meals.
- **Records:** tally, stay, diary, score, loan.
- **Server:** state, access, join_code, the routes (accounts, households, prototypes, loans, reports) and main.
- **Proofs that nothing calls:** proofs/stay and privacy. The other claims are beside their code.
