# Stoves That Get Used

A game for training cookstove designers, played over HTTP with JSON. You design a stove and lend it to six invented Kenyan households, or to a village that a trainer has set. Each day the server follows the heat into every meal, and each cook picks your stove or her old one. You save fuel only when she picks yours, so the most efficient stove on the bench can score nothing.

## Running it

    stet build
    tmp/main

It listens on `HOST` and `PORT` (127.0.0.1 and 8080), and keeps its data in the folder `DATA` (data). A game day lasts `DAY_SECONDS` (10), which can be 1 to 86400. Data from older builds still opens, but one from before there were villages can't read what this one saves, so back it up first.

**Set `JOIN_CODE` whenever others can reach the server.** Without it anyone can join. Whatever a player sends, all that's kept for her takes at most 100 MB of memory, counting her idempotency keys. Once memory is full, everyone's days stop until something is deleted.

With it set, `POST /join` needs exactly that text as `code` in its body, and otherwise answers 403 `bad_join_code`. Players who have joined don't need it again, so you can change it at any restart. The server won't start if it's set but empty.

Wrong codes are limited as wrong passwords are. After five, an address waits 1.5 seconds for each try, and after 30 it waits 30 seconds. Tries that pile up meanwhile get 429, even with the right code.

## Playing

Meet the households, sign up, and build a stove. Put the token and the ids that come back in place of TOKEN, PROTOTYPE and LOAN.

    curl 127.0.0.1:8080/households
    curl 127.0.0.1:8080/join --json '{"name": "ann", "password": "a long password"}'
    curl 127.0.0.1:8080/prototypes -H 'Authorization: Bearer TOKEN' --json '{"name": "Moto", "design": {"wall_mm": 20, "firebox_cm": 13, "air_opening_cm2": 60, "pot_gap_mm": 12}}'
    curl 127.0.0.1:8080/loans -H 'Authorization: Bearer TOKEN' --json '{"prototype": "PROTOTYPE", "household": "akinyi"}'

A week takes 70 seconds. Then read her diary, and see how the stove is doing:

    curl 127.0.0.1:8080/loans/LOAN/diary -H 'Authorization: Bearer TOKEN'
    curl 127.0.0.1:8080/prototypes/PROTOTYPE/results -H 'Authorization: Bearer TOKEN'

> I cooked 6 of our 21 meals on your stove. We burned 17.8 kg of fuel (usually 20.3 kg) and waited 867 minutes for our food (usually 836).
>
> For ugali she needs a stove that won't tip: her 38 cm pot rocks on a base of 170 mm.

A prototype's **score** is the percentage of fuel that it saves in a loan's first four weeks, less what its failed dishes waste, averaged over all of the households: the original six, or one village's. There's a score only while all of them have a loan of it with at least 28 days played. Until then the results leave `score` out, and `waiting_for` lists the households that are missing. Each household's percentage is rounded toward zero, and then so is their average, so 12.9 is 12 and -12.9 is -12. Anything over 35 is very good.

A household's row shows as soon as it has a loan, and its `loan` says which one. That's the one lent last among those with at least 28 days played. If none has 28, it's the one with the most days, and of those the one lent last. Saved meals are never worked out again, so after the model's figures are changed, lend the stove again to bring its results up to date.

| Measurement | Range | Too little | Too much |
|-|-|-|-|
| `wall_mm` | 2 to 120 | leaks heat, smokes, tips over | soaks up a quick meal's heat |
| `firebox_cm` | 8 to 40 | is weak, won't take branches, needs feeding | scorches food, swallows small pots |
| `air_opening_cm2` | 10 to 500 | chokes and smokes | cools the flame, won't turn down |
| `pot_gap_mm` | 3 to 100 | smothers the flame | lets the heat miss the pot |

At each meal your stove is `used` (perhaps with a grumble), `failed` (she starts the dish again on her old stove) or `rejected` (she never lights it).

| Route | What it does |
|-|-|
| `GET /households` | The original six's stories, pots, fuel, schedules and old stoves |
| `POST /villages`, `GET /villages/:id` | Sets a village, or shows anyone's |
| `GET /villages` | Everyone's villages, without their households, paged as loans are |
| `POST /villages/:id/entries` | Hands in a `prototype` that has a score there |
| `GET /villages/:id/entries` | All of its entries for its author, best first. Anyone else gets their own |
| `DELETE /villages/:id` | Deletes your village and its entries |
| `POST /prototypes`, `GET /prototypes` | Builds a stove, or lists yours, with a bench test of each |
| `PATCH /prototypes/:id` | Corrects its `name`, any measurements of its `design`, or both |
| `GET /prototypes/:id/results` | Its score, and its first four weeks with each household. Add `?village=ID` for a village's |
| `POST /loans` | Lends a `prototype` to a `household` for 1 to 12 `weeks` (4 if left out). With a `village`, it's one of that village's |
| `GET /loans`, `GET /loans/:id` | Progress and totals. The list takes `limit`, and its `next` as `from` |
| `GET /loans/:id/diary` | Each week's fuel, waiting, failed dishes, rejections and grumbles |
| `GET /loans/:id/days/:day` | One day's meals, and where their heat went on each stove |
| `POST /loans/:id/recall` | Takes the stove back early, and keeps the diary |
| `DELETE /loans/:id`, `DELETE /prototypes/:id` | Deletes a loan with its diary, or a prototype that has no loans |
| `POST /join`, `POST /login`, `POST /logout`, `DELETE /me` | Accounts |
| `GET /healthz` | Says only that the server is up. It answers 200 even while a full disk or full memory has stopped the days |

### Correcting a prototype

Before you lend Moto, try a wider pot gap on the bench, and give it a name to match:

    curl -X PATCH 127.0.0.1:8080/prototypes/PROTOTYPE -H 'Authorization: Bearer TOKEN' --json '{"name": "Moto 16", "design": {"pot_gap_mm": 16}}'

The reply has the form of a new prototype's, with the bench test of the stove as it now is: 32 percent, where it was 31. Whatever you leave out stays as it is, and so do the prototype's `id`, its place in your list and any entry that you've handed in. It works even if you have 1,000 prototypes.

A name can be corrected at any time. **Measurements can't be changed while the prototype has loans,** because its results would then credit one stove with another's meals. Delete the loans first, or build a new prototype to keep their diaries.

A correction that's refused changes nothing. These are the reasons:

| Reply | Why |
|-|-|
| 400, with the `field` | A name that doesn't have 1 to 80 characters, is blank or has a control character, a measurement outside its range, a value of the wrong kind, a null or an unknown field |
| 400 | The body isn't a JSON object, gives a field twice or is nested too deeply |
| 401 | There's no valid token |
| 404 | The prototype doesn't exist, or is someone else's |
| 409 `has_loans` | It would change a measurement, and the prototype has a loan in any village or with the original six, even one that has come back |
| 413 | The body is over 64 KiB |
| 503 or 507 | As with any write, the server is too busy, or its memory or disk is full |

Its `idempotency-key` header can also get it refused, as the next section says.

### Sending a write again

If a write's reply is lost, you can't tell whether it was done. So give it an `idempotency-key` header with any text that you haven't used before, and send it again under the same key. A repeat isn't done again, and gets the first reply, even if what it made has since been deleted.

A key is yours alone, and lasts for 24 hours from the write that used it, across restarts and logins. After that it counts as new. A write that's refused doesn't use its key. Reads, `POST /join`, `POST /login` and `POST /logout` ignore the header.

| Reply | Why |
|-|-|
| 400 `odd_key` | The header is empty, isn't UTF-8 or is sent twice |
| 409 `already_done` | It's a repeat of a write that was done, but the first reply wasn't kept, since it was over 2,000 bytes. Only a village's can be, so look for it in `GET /villages` |
| 409 `key_reused` | The key was used with another method, path or body |
| 429 `too_many` | You've used 5,000 keys in the last 24 hours, and this is a new one. Repeats and writes without a key still work, and no other player is held up |
| 507 | The server's memory is 70 percent full, and you've used 1,000 keys in the last 24 hours |

## An exercise

Tess, a trainer, has joined as Ann did above. She sets a village with a kitchen from a field visit. Put the two players' tokens in place of TESS and ANN, and the id that comes back in place of VILLAGE.

    curl 127.0.0.1:8080/villages -H 'Authorization: Bearer TESS' --json '{
      "name": "Kajiado",
      "households": [{
        "id": "resian", "story": "Resian is out with the goats at midday.",
        "people": 7, "fuel": "branches", "rainy_days_percent": 5,
        "old_stove": {"name": "three-stone fire", "design": {"wall_mm": 2, "firebox_cm": 24, "air_opening_cm2": 200, "pot_gap_mm": 45}},
        "tolerance": {"smoke_percent": 100, "fuel_percent": 110, "days_before_retry": 5},
        "schedule": [
          {"mealtime": "breakfast", "dishes": [{"dish": "chai", "pot": "sufuria", "minutes_allowed": 25, "minutes_away": 0}]},
          {"mealtime": "supper", "dishes": [{"dish": "ugali", "pot": "sufuria", "minutes_allowed": 45, "minutes_away": 0}]}
        ]
      }]
    }'

Ann finds it, builds a stove for it, and lends that to each of its households.

    curl 127.0.0.1:8080/villages -H 'Authorization: Bearer ANN'
    curl 127.0.0.1:8080/villages/VILLAGE -H 'Authorization: Bearer ANN'
    curl 127.0.0.1:8080/prototypes -H 'Authorization: Bearer ANN' --json '{"name": "Kuni", "design": {"wall_mm": 35, "firebox_cm": 18, "air_opening_cm2": 90, "pot_gap_mm": 16}}'
    curl 127.0.0.1:8080/loans -H 'Authorization: Bearer ANN' --json '{"prototype": "PROTOTYPE", "village": "VILLAGE", "household": "resian"}'

Four weeks take 280 seconds. The stove then has a score there, and she hands it in. Any sooner, that gets 409 `not_scored`.

    curl '127.0.0.1:8080/prototypes/PROTOTYPE/results?village=VILLAGE' -H 'Authorization: Bearer ANN'
    curl 127.0.0.1:8080/villages/VILLAGE/entries -H 'Authorization: Bearer ANN' --json '{"prototype": "PROTOTYPE"}'

Tess reads the entries, and deletes the village when the class is over.

    curl 127.0.0.1:8080/villages/VILLAGE/entries -H 'Authorization: Bearer TESS'
    curl -X DELETE 127.0.0.1:8080/villages/VILLAGE -H 'Authorization: Bearer TESS'

An entry has the player's name, the prototype's name and design, its score and each household's percentage. Tess sees nothing else of Ann's. It stays as it was until Ann's next entry there replaces it, even with a worse one. The highest score comes first, and in a tie the earlier entry. Two players' names may look alike, as "ann" does with a Cyrillic "а", so a name alone doesn't show whose entry it is.

A player can have entries in 2,000 villages, and gets 409 for one more. Deleting an account deletes its entries and its villages. Deleting a village deletes its entries, but its loans play on, and their diaries and results can still be read.

### What a village can have

A village is never edited, and a player can keep 20. Anything outside these limits gets 400, with the `field` at fault.

| Field | Limits |
|-|-|
| `name`, of the village or an old stove | 1 to 80 characters, as for a prototype. At least one isn't white space, and none is a control character (U+0000 to U+001F, and U+007F to U+009F) |
| `households` | 1 to 12 |
| `id` | 1 to 20 letters from a to z, and unique in its village |
| `story` | at most 500 characters, and may be blank. Its only control characters are tabs, line feeds and carriage returns |
| `people` | 1 to 20 |
| `fuel` | `split_wood`, `damp_wood`, `branches`, `damp_branches`, `maize_cobs`, `damp_cobs` or `charcoal`. Rain makes any but charcoal damp |
| `rainy_days_percent` | 0 to 100 |
| an old stove's `design` | a prototype's ranges |
| `smoke_percent`, `fuel_percent` | 50 to 300. It's how much she'll put up with, where her old stove is 100 |
| `days_before_retry` | 1 to 14 |
| `schedule` | one to three of `breakfast`, `lunch` and `supper`, in that order, each with 1 to 7 `dishes`. She cooks those in turn, one a day |
| `dish` | `chai`, `uji`, `ugali`, `sukuma_wiki`, `rice`, `githeri`, `chapati` or `fish_stew` |
| `pot` | `small_sufuria` (20 cm), `sufuria` (28), `large_sufuria` (38), `clay_pot` (26) or `griddle` (28) |
| `minutes_allowed` | 1 to 600 |
| `minutes_away` | 0 to 120, and 0 if left out |

Savings are measured against the old stove, so it has to work. It's tried on each of her dishes, with and without three guests, and has to work both dry and rainy, whatever her `rainy_days_percent` is. If the pot or the fuel doesn't fit, it tips, or a dish is undercooked or scorched, the reply is 400 `old_stove_fails`, with the household, the dish and the need.

## What's proved, and what isn't

A cook checks nine needs in turn: the pot fits, the base is steady, the fuel fits, enough heat, gentle heat, ready in time, smoke, leaving the fire, and thrift.

**Proved of every meal of a loan**
- Each day has that household's meals for that day. Each is worked out for the loan's own design and for that household's old stove, on the same potful.
- The heat that reaches the pot, the walls and the air never exceeds what was in the fuel that the meal is charged for. With the smoke, it adds up to exactly what the fuel gave, and the meal is charged for just that fuel, rounded up to a gram.
- A meal counts as cooked on your stove only if the dish came out, and the cook's checks of the pot, the base and the fuel passed. A failed dish wastes just what your stove burned under it.
- Every rejection, failure and grumble names its meal's dish, and a need whose check your stove fails for that dish on the day that's cited. If that's being ready in time or leaving the fire, it fails at the same mealtime.
- After a failure or a grumble, she rejects your stove for that dish for her `days_before_retry`, times the number of such letdowns. Those two needs count only at the mealtime where they let her down, and rejections don't prolong a grudge.
- At any other meal she complains of the first check that fails, and uses your stove without a word if none does.
- She never faults a load that lasts as long as the dish takes.

**Proved of what you read**
- Savings come only from meals that were cooked on your stove. Less the fuel wasted on failed dishes, they equal the usual fuel minus the fuel burned.
- The diary has each day once, in its own week. The weeks' meals, fuel, savings and waiting add up to the loan's total.
- A week lists all of its failed dishes, rejections and grumbles by dish and need, with the right counts, and no others.
- Results are about the original six, or about all the households of the village that's named. If it has been deleted, they're still about its households, as long as you have a loan there.
- There's a score just when all of those households have a loan of that prototype, in that village, with 28 days played, and `waiting_for` has just those that don't.
- Each household with a loan of that prototype there has a row, with the figures of the loan that it names. That loan is chosen as "Playing" says, where the one lent last is the one with the highest id.
- The score is worked out as "Playing" says, from the percentages shown, which are one for each household, in the village's order. It can't be above 0 unless a meal was cooked on the stove.
- A prototype's bench test is run on the measurements that are shown beside it. Its results have its current name, and the bench efficiency of its current measurements.
- An entry that's handed in has that prototype's name and design, each household's percentage from the four-week loan that counts there, and their average.

**Proved of every route and job**, and also checked at each change to the data
- Players change only their own prototypes, loans, villages and entries, except that deleting a village deletes all of its entries. A village is never edited. While a prototype has loans, it isn't deleted and its measurements don't change.
- A new loan has the design of one of your prototypes, and true copies of its household and of its village's list of households. It keeps all of those, and its start and its day length.
- An entry is saved only with the figures that its player's stove has in that village at that moment.
- A new or changed name of a prototype, a village or an old stove isn't blank and has no control character, and a new story has none but tabs and line breaks. Which characters those are is only tested.
- Days that were played are never changed, and a loan that has come back never goes out again or gains a day.
- No day is played before it has ended, counting from the loan's saved start, or beyond its `days_agreed`.

**Also proved**
- The heat model can't crash, whatever the design, dish, pot and fuel.
- When a loan catches up with the clock or is recalled, it plays each of its agreed days that has ended, and no other. Its `next_day_ends` is just when the next one can be played.
- No correction or other change can make a loan's design differ from its prototype's.
- Only `POST /join` makes an account. While there's a join code, it does so only after a check of the code has passed.
- A saved prototype or loan can only be opened for its owner, and an entry only for its player and its village's author.
- The check of a new village refuses it just when a household's id is used twice, or an old stove fails one of the first five needs. It tries every meal that a loan could bring.
- A loan's page, its diary and its days, and the refusals of those, don't depend on another player's prototypes or loans, or on any village. That says nothing of how long a reply takes.

**Where the proofs stop**
- They trust the library's store and sign-in.
- They say what's in an answer, and not that you get one. That a valid request isn't refused, and that nothing outside the heat model crashes, is only tested.
- They take as given how the bench test is worked out, how a cook checks each need, and each household's meals, rain and guests.
- They end at the functions that work out a bench test, a total, a diary, a score or an entry. Calling those for the right player, and putting their answers in the JSON, is only tested.
- Saved meals aren't worked out again. So if the model's figures or a cook's rules are changed, what's proved of every meal applies to the loans that begin after that. Nor are the old stoves of saved villages tried again.

**Only checked at each change to the data**
- A household has only one of a player's stoves at a time.
- A player's prototypes, loans, villages and entries are within the quotas.

**Only tested**
- The physics' trade-offs, the bench test's figures, the menus, rain and guests, and each need's threshold and place in the order.
- That a cook gives up only on a dish that wouldn't begin to cook within her hour.
- The words and figures in a complaint's reason and in a diary's entry.
- That a loan starts when you make it, and lasts the `weeks` that you asked for unless you recall it.
- That your prototypes, loans and diaries stay until you delete them or leave.
- That a later loan gets a higher id, and the order of `waiting_for`, of the entries, and of the results' rows while there's no score.
- A village's limits, and that `POST /villages` runs its check. That a copy of a household plays as she does.
- That an entry has its player's name, and goes only when she replaces it or leaves, or with its village. That a player's villages go when she leaves.
- That a correction changes just the fields that it gives, within their limits, and is made whole or not at all. That it leaves entries as they were.
- What an idempotency key does, and the limits on what's kept for it.
- That data from before there were villages still opens, and that old names and loans still work under today's rules.
- The pages of `GET /loans` and `GET /villages`, and that the lists, the results and the writes give away nothing of other players.
- That `JOIN_CODE` is read, that just its exact text passes the check, that guesses are limited, and that it's in no reply or log.
- That the days are played on time, through crashes, disk faults and a restart with another `DAY_SECONDS`.

The 100 MB for an account was measured by hand. With its keys and its other quotas full, one took 83 MB, and 2,000 entries would add about 4 MB. That leaves out requests that are under way.

The model's figures are invented, and haven't been compared with measurements of real stoves.

## The code

In src/, each line builds on the ones before it.
- **Physics:** stove, kitchen, heat, fire, cooking, bench.
- **Cooks:** village, wording, cast (the original six), needs, old_stove, meals.
- **Records:** tally, stay, diary, score, loan, entry.
- **Server:** state, access, join_code, the routes (accounts, households, prototypes, loans, villages, reports, entries) and main.
- **Proofs that nothing calls:** proofs/stay and privacy. The other claims are beside their code.
