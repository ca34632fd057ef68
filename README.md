# Stoves That Get Used

A game for training cookstove designers, played over HTTP with JSON. You design a stove and lend it to six invented Kenyan households. Each day the server follows the heat into every meal, and each cook picks your stove or her old one. You save fuel only when she picks yours, so the most efficient stove on the bench can score nothing.

## Running it

    stet build
    tmp/main

It listens on `HOST` and `PORT` (127.0.0.1 and 8080), and keeps its data in the folder `DATA` (data). A game day lasts `DAY_SECONDS` (10), which can be 1 to 86400.

## Playing

Meet the households, sign up, and build a stove. Put the token and the ids that come back in place of TOKEN, PROTOTYPE and LOAN.

    curl 127.0.0.1:8080/households
    curl 127.0.0.1:8080/join --json '{"name": "ann", "password": "a long password"}'
    curl 127.0.0.1:8080/prototypes -H 'Authorization: Bearer TOKEN' --json '{"name": "Moto", "design": {"wall_mm": 20, "firebox_cm": 13, "air_opening_cm2": 60, "pot_gap_mm": 12}}'
    curl 127.0.0.1:8080/loans -H 'Authorization: Bearer TOKEN' --json '{"prototype": "PROTOTYPE", "household": "akinyi"}'

A week takes 70 seconds. Then read her diary, and see how the stove is doing:

    curl 127.0.0.1:8080/loans/LOAN/diary -H 'Authorization: Bearer TOKEN'
    curl 127.0.0.1:8080/prototypes/PROTOTYPE/results -H 'Authorization: Bearer TOKEN'

> I cooked 6 of our 21 meals on your stove. We burned 17.8 kg of fuel (usually 20.3 kg) and waited 867 minutes for our food (usually 836).
>
> For ugali she needs a stove that won't tip: her 38 cm pot rocks on a base of 170 mm.

A prototype's **score** is the percentage of fuel that it saves in a loan's first four weeks, less what its failed dishes waste, averaged over all six households. One that hasn't had it for four weeks counts as 0. Each household's percentage is rounded toward zero, and then so is their average, so 12.9 is 12 and -12.9 is -12. Anything over 35 is very good.

| Measurement | Range | Too little | Too much |
|-|-|-|-|
| `wall_mm` | 2 to 120 | leaks heat, smokes, tips over | soaks up a quick meal's heat |
| `firebox_cm` | 8 to 40 | is weak, won't take branches, needs feeding | scorches food, swallows small pots |
| `air_opening_cm2` | 10 to 500 | chokes and smokes | cools the flame, won't turn down |
| `pot_gap_mm` | 3 to 100 | smothers the flame | lets the heat miss the pot |

At each meal your stove is `used` (perhaps with a grumble), `failed` (she starts the dish again on her old stove) or `rejected` (she never lights it).

| Route | What it does |
|-|-|
| `GET /households` | Their stories, pots, fuel, schedules and old stoves |
| `POST /prototypes`, `GET /prototypes` | Builds a stove, or lists yours, with a bench test of each |
| `GET /prototypes/:id/results` | Its score, and its first four weeks with each household |
| `POST /loans` | Lends a `prototype` to a `household` for 1 to 12 `weeks` (4 if left out) |
| `GET /loans`, `GET /loans/:id` | Progress and totals. The list takes `limit`, and its `next` as `from` |
| `GET /loans/:id/diary` | Each week's fuel, waiting, failed dishes, rejections and grumbles |
| `GET /loans/:id/days/:day` | One day's meals, and where their heat went on each stove |
| `POST /loans/:id/recall` | Takes the stove back early, and keeps the diary |
| `DELETE /loans/:id`, `DELETE /prototypes/:id` | Deletes a loan with its diary, or a prototype that has no loans |
| `POST /join`, `POST /login`, `POST /logout`, `DELETE /me` | Accounts |
| `GET /healthz` | Whether the server is up |

## What's proved, and what isn't

**Proved**
- The heat that reaches the pot, the walls and the air never exceeds what was in the fuel that the meal is charged for. With the smoke, it adds up to exactly what the fuel gave.
- Total savings come only from meals that were cooked on your stove. Less the fuel wasted on failed dishes, they equal the usual fuel minus the fuel burned.
- A meal counts as cooked on your stove only if the dish came out, and the cook's checks of the pot, the base and the fuel passed.
- Every rejection names its meal's dish and a need. Either the stove fails the cook's check of that need that day, or she is repeating an earlier meal's complaint. A week's page lists the dish and the need of each rejection among its meals.
- A stove that passes every check, and has had no complaint about a dish, is used for that dish.
- Playing more days never changes the days that were played.
- A saved prototype or loan can only be opened for its owner. That trusts the library's sign-in.

**Checked on every change to the data**
- Players change only their own rows, prototypes aren't altered, and diaries aren't rewritten.
- A household has only one of a player's stoves at a time.

**Only tested**
- The physics' trade-offs, each need's threshold, and how long a cook waits before trying again.
- That the right stove and household are fed to the model, that a repeated complaint was true on the day that it cites, and that days are sorted into the right weeks.
- Waiting times, the score and the routes' JSON.
- That each day is played once and on time, through crashes and disk faults.

The model's figures are invented, and haven't been compared with measurements of real stoves.

## The code

In src/, each line builds on the ones before it.
- **Physics:** stove, kitchen, heat, fire, cooking, bench.
- **Cooks:** village, cast (the six households), needs, meals.
- **Records:** tally, stay, diary, score, loan.
- **Server:** state, access, the routes (accounts, households, prototypes, loans, reports) and main.
