# Stoves That Get Used

This is a game for training cookstove designers, and you play it over HTTP with JSON. You design a stove and lend it to six invented Kenyan households, or to a village that a trainer has set. Each day the server follows the heat into every meal, and each cook picks your stove or her old one. You save fuel only when she picks yours, so the most efficient stove on the bench can score nothing. Her diary tells you why.

The model's figures are invented, and haven't been compared with measurements of real stoves.

## A first score

Build the server, and start it with days that last one second.

    stet build
    DAY_SECONDS=1 tmp/main

Then paste this into Bash in another terminal. It needs `curl` and `jq`, and takes half a minute. It signs up as Ann, builds a stove, lends it to all six households, and waits for their four weeks to pass.

```bash
sign_up() {
  curl -s 127.0.0.1:8080/join --json '{"name": "'$1'", "password": "a long password"}' | jq -r .token
}
api() { curl -s -H "Authorization: Bearer $1" "127.0.0.1:8080$2" "${@:3}"; }

ann=$(sign_up ann)
design='{"wall_mm": 20, "firebox_cm": 13, "air_opening_cm2": 60, "pot_gap_mm": 12}'
moto=$(api $ann /prototypes --json '{"name": "Moto", "design": '"$design"'}' | jq -r .id)
for cook in wanjiku naserian mwende amina chebet akinyi; do
  loan=$(api $ann /loans --json '{"prototype": "'$moto'", "household": "'$cook'"}' | jq -r .id)
done

until api $ann /prototypes/$moto/results | jq -e .score > /dev/null; do sleep 1; done
api $ann /prototypes/$moto/results | jq -c '{score}, (.households[] | {household, percent_saved})'
api $ann /loans/$loan/diary | jq -r '.weeks[0] | .entry, .rejections[].reason'
```

It prints the score, the percentage of fuel that each household saved, and Akinyi's diary for her first week.

```text
{"score":14}
{"household":"wanjiku","percent_saved":36}
{"household":"akinyi","percent_saved":13}
{"household":"naserian","percent_saved":0}
{"household":"mwende","percent_saved":24}
{"household":"amina","percent_saved":-1}
{"household":"chebet","percent_saved":15}
I cooked 6 of our 21 meals on your stove. We burned 17.8 kg of fuel (usually 20.3 kg) and waited 867 minutes for our food (usually 836).
For fish stew she needs a stove that won't tip: her 38 cm pot rocks on a base of 170 mm.
For ugali she needs a stove that won't tip: her 38 cm pot rocks on a base of 170 mm.
For uji she needs the meal to be ready in time: it took 47 minutes, and she had 45.
```

Moto burns fuel well on the bench, but the cooks often go back to their old stoves. Read about their kitchens at `GET /households`, and try to do better. Anything over 35 is very good.

## What's proved, and what's only tested

The game's three rules are proved for every meal of every loan.

1. **Savings count only for meals that were really cooked on your stove.** The dish has to come out, and the cook's checks of the pot, the base and the fuel have to pass. A score can't be above 0 without such a meal.
2. **The heat that reaches the pot, the walls and the air never exceeds what the fuel gave.** With the smoke it adds up exactly, and the meal is charged for just that fuel, rounded up to a gram.
3. **Every rejection names the dish and the need that the stove failed to meet.** So does every failure and grumble. Your stove failed that check on the day that's cited, and the reason has the words for that meal.

These things are proved too.

- **Meals.** Each day has its household's meals, on the loan's own design and on her old stove. Given her checks and their order, she chooses and holds grudges as "How a cook chooses" says. She never holds one mealtime's timing against another, and never faults a load that outlasts the dish. The heat model can't crash.
- **Diaries.** Each day is in its own week once, and the weeks add up to the loan's total. A week counts all of its complaints by dish and need, and no others.
- **Scores.** The households, the loans that count, the score and `waiting_for` are as "Scores" says, taking the loan with the highest id as the one lent last. An entry is saved only with the figures that its stove has in that village, and a bench test is of the measurements shown beside it.
- **Loans.** A loan has its prototype's design and a true copy of its household. It plays just its agreed days that have ended, never changes a day, and never goes out again once it's back.
- **Privacy.** A prototype or a loan can be opened or changed only for its owner. Only its player changes an entry while its village lasts, and only she and the author can open it. A loan's page, diary and days don't depend on other players' prototypes or loans, or on any village.
- **Villages, names and accounts.** A village is never edited, and only its author deletes it. Its check finds every id that's used twice and every old stove that fails. No new name or story is saved without passing the check of its characters, and no account is made without passing the check of any join code.

The proofs say what's in an answer, and not that you get one. They trust the library's store and sign-in, and end before an answer is put into JSON. Saved meals and villages aren't worked out again, so after a change to the model, what's proved of every meal applies to the loans that begin from then on.

The quotas, and the rule that a household has one of your stoves at a time, are checked at each change to the data. Everything else is only tested.

- **The model.** Tests cover the physics' trade-offs, the bench test's figures, the menus, rain and guests, each need's threshold and place in the order, and how a reason or a diary's entry is worded.
- **The routes.** Tests show that each accepts a valid request and answers for the right player, that `POST /villages` runs its check, and that the lists, the results and the writes give away nothing of other players.
- **The details of requests.** Tests cover the limits on fields and characters, the order of ids and lists, corrections, idempotency keys, the matching of a join code and the limits on guessing it.
- **The data.** Tests show that a loan lasts the weeks that you asked for, that its days are played on time through crashes and disk faults, that deleting and leaving remove the right things, and that old data still opens.

## Reference

### Running it for a class

The server listens on `HOST` and `PORT` (127.0.0.1 and 8080), and keeps its data in the folder `DATA` (data). A game day lasts `DAY_SECONDS` (10), which can be 1 to 86400, and a loan keeps the day length that it began with. Data from older builds still opens, but a build from before there were villages can't read what this one saves, so back it up first.

**Set `JOIN_CODE` whenever others can reach the server.** Without it anyone can join. An account can only be deleted by its own player.

With it set, `POST /join` needs exactly that text as `code` in its body, and otherwise answers 403 `bad_join_code`. The code appears in no reply or log. Players who have joined don't need it again, so you can change it at any restart. The server won't start if it's set but empty.

Wrong codes are limited as wrong passwords are. After five, an address waits 1.5 seconds for each try, and after 30 it waits 30 seconds. Tries that pile up meanwhile get 429, even with the right code.

Whatever a player sends, all that's kept for her takes at most 100 MB of memory, counting her idempotency keys. Once memory is full, everyone's days stop until something is deleted. That figure was measured by hand, and leaves out requests that are under way. With its keys and its other quotas full, an account took 83 MB, and 2,000 entries would add about 4 MB.

### A stove's measurements

| Measurement | Range | Too little | Too much |
|-|-|-|-|
| `wall_mm` | 2 to 120 | leaks heat, smokes, tips over | soaks up a quick meal's heat |
| `firebox_cm` | 8 to 40 | is weak, won't take branches, needs feeding | scorches food, swallows small pots |
| `air_opening_cm2` | 10 to 500 | chokes and smokes | cools the flame, won't turn down |
| `pot_gap_mm` | 3 to 100 | smothers the flame | lets the heat miss the pot |

### How a cook chooses

She checks nine needs in turn: the pot fits, the base is steady, the fuel fits, enough heat, gentle heat, ready in time, smoke, leaving the fire, and thrift. She complains of the first that isn't met, and uses your stove without a word if all of them are.

At each meal your stove is `used` (perhaps with a grumble), `failed` (she starts the dish again on her old stove) or `rejected` (she never lights it). A failed dish saves nothing, and wastes what your stove burned under it.

A failure or a grumble is a letdown. She then rejects your stove for that dish for her `days_before_retry`, times the number of such letdowns. One over being ready in time or leaving the fire counts only at the mealtime where it happened, and a rejection doesn't prolong a grudge.

### Scores

A prototype's score is the percentage of fuel that it saves in a loan's first four weeks, less what its failed dishes waste, averaged over all of the households: the original six, or one village's. There's a score only while all of them have a loan of it with at least 28 days played. Until then the results leave `score` out, and `waiting_for` lists the households that are missing. Each household's percentage is rounded toward zero, and then so is their average, so 12.9 is 12 and -12.9 is -12.

A household's row shows as soon as it has a loan, and its `loan` says which one. That's the one lent last among those with at least 28 days played. If none has 28, it's the one with the most days, and of those the one lent last. Saved meals are never worked out again, so after the model's figures are changed, lend the stove again to bring its results up to date.

### Routes

Joining and logging in take a `name` and a `password`, and answer with a `token`. Every other route needs that in an `Authorization: Bearer` header, except for `GET /households` and `GET /healthz`. Unknown query parameters are ignored.

| Route | What it does |
|-|-|
| `GET /households` | The original six's stories, pots, fuel, schedules and old stoves |
| `POST /villages`, `GET /villages/:id` | Sets a village, or shows anyone's |
| `GET /villages` | Everyone's villages, without their households, paged as loans are |
| `POST /villages/:id/entries` | Hands in a `prototype` that has a score there |
| `GET /villages/:id/entries` | All of its entries for its author, best first. Anyone else gets their own |
| `DELETE /villages/:id` | Deletes your village and its entries |
| `POST /prototypes`, `GET /prototypes` | Builds a stove, or lists yours, with a bench test of each |
| `PATCH /prototypes/:id` | Corrects its `name`, any measurements of its `design`, or both |
| `GET /prototypes/:id/results` | Its score, and its first four weeks with each household. Add `?village=ID` for a village's |
| `POST /loans` | Lends a `prototype` to a `household` for 1 to 12 `weeks` (4 if left out). With a `village`, it's one of that village's |
| `GET /loans`, `GET /loans/:id` | Progress and totals. The list takes `limit`, and its `next` as `from` |
| `GET /loans/:id/diary` | Each week's fuel, waiting, failed dishes, rejections and grumbles |
| `GET /loans/:id/days/:day` | One day's meals, and where their heat went on each stove |
| `POST /loans/:id/recall` | Takes the stove back early, and keeps the diary |
| `DELETE /loans/:id`, `DELETE /prototypes/:id` | Deletes a loan with its diary, or a prototype that has no loans |
| `POST /join`, `POST /login`, `POST /logout`, `DELETE /me` | Accounts |
| `GET /healthz` | Says only that the server is up. It answers 200 even while a full disk or full memory has stopped the days |

### Correcting a prototype

This goes on from the first example. It builds another Moto, tries a wider pot gap on the bench, and gives it a name to match.

```bash
spare=$(api $ann /prototypes --json '{"name": "Moto", "design": '"$design"'}' | jq -r .id)
api $ann /prototypes/$spare -X PATCH --json '{"name": "Moto 16", "design": {"pot_gap_mm": 16}}' | jq
```

The reply has the form of a new prototype's, with the bench test of the stove as it now is: 32 percent, where it was 31. Whatever you leave out stays as it is, and so do the prototype's `id`, its place in your list and any entry that you've handed in. It works even if you have 1,000 prototypes.

A name can be corrected at any time. **Measurements can't be changed while the prototype has loans,** because its results would then credit one stove with another's meals. Delete the loans first, or build a new prototype to keep their diaries.

A correction that's refused changes nothing. These are the reasons:

| Reply | Why |
|-|-|
| 400, with the `field` | A name that doesn't have 1 to 80 characters, is blank or has a control character, a measurement outside its range, a value of the wrong kind, a null or an unknown field |
| 400 | The body isn't a JSON object, gives a field twice or is nested too deeply |
| 401 | There's no valid token |
| 404 | The prototype doesn't exist, or is someone else's |
| 409 `has_loans` | It would change a measurement, and the prototype has a loan in any village or with the original six, even one that has come back |
| 413 | The body is over 64 KiB |
| 503 or 507 | As with any write, the server is too busy, or its memory or disk is full |

Its `idempotency-key` header can also get it refused, as the next section says.

### Sending a write again

If a write's reply is lost, you can't tell whether it was done. So give it an `idempotency-key` header with any text that you haven't used before, and send it again under the same key. A repeat isn't done again, and gets the first reply, even if what it made has since been deleted.

A key is yours alone, and lasts for 24 hours from the write that used it, across restarts and logins. After that it counts as new. A write that's refused doesn't use its key. Reads, `POST /join`, `POST /login` and `POST /logout` ignore the header.

| Reply | Why |
|-|-|
| 400 `odd_key` | The header is empty, isn't UTF-8 or is sent twice |
| 409 `already_done` | It's a repeat of a write that was done, but the first reply wasn't kept, since it was over 2,000 bytes. Only a village's can be, so look for it in `GET /villages` |
| 409 `key_reused` | The key was used with another method, path or body |
| 429 `too_many` | You've used 5,000 keys in the last 24 hours, and this is a new one. Repeats and writes without a key still work, and no other player is held up |
| 507 | The server's memory is 70 percent full, and you've used 1,000 keys in the last 24 hours |

### An exercise

This also goes on from the first example. Tess, a trainer, sets a village with a kitchen from a field visit.

```bash
tess=$(sign_up tess)
api $tess /villages --json '{
  "name": "Kajiado",
  "households": [{
    "id": "resian", "story": "Resian is out with the goats at midday.",
    "people": 7, "fuel": "branches", "rainy_days_percent": 5,
    "old_stove": {"name": "three-stone fire", "design": {"wall_mm": 2, "firebox_cm": 24, "air_opening_cm2": 200, "pot_gap_mm": 45}},
    "tolerance": {"smoke_percent": 100, "fuel_percent": 110, "days_before_retry": 5},
    "schedule": [
      {"mealtime": "breakfast", "dishes": [{"dish": "chai", "pot": "sufuria", "minutes_allowed": 25, "minutes_away": 0}]},
      {"mealtime": "supper", "dishes": [{"dish": "ugali", "pot": "sufuria", "minutes_allowed": 45, "minutes_away": 0}]}
    ]
  }]
}' | jq .name
```

Ann finds it, builds a stove for it, and lends that to its household. After four weeks the stove has a score there, and she hands it in. Any sooner, that gets 409 `not_scored`.

```bash
village=$(api $ann /villages | jq -r '.villages[0].id')
design='{"wall_mm": 35, "firebox_cm": 18, "air_opening_cm2": 90, "pot_gap_mm": 16}'
kuni=$(api $ann /prototypes --json '{"name": "Kuni", "design": '"$design"'}' | jq -r .id)
api $ann /loans --json '{"prototype": "'$kuni'", "village": "'$village'", "household": "resian"}' | jq .is_out
until api $ann "/prototypes/$kuni/results?village=$village" | jq -e .score > /dev/null; do sleep 1; done
api $ann /villages/$village/entries --json '{"prototype": "'$kuni'"}' | jq .score
```

Tess reads the entries, and deletes the village when the class is over.

```bash
api $tess /villages/$village/entries | jq
api $tess /villages/$village -X DELETE
```

An entry has the player's name, the prototype's name and design, its score and each household's percentage. Tess sees nothing else of Ann's. It stays as it was until Ann's next entry there replaces it, even with a worse one. The highest score comes first, and in a tie the earlier entry. Two players' names may look alike, as "ann" does with a Cyrillic "а", so a name alone doesn't show whose entry it is.

A player can have entries in 2,000 villages, and gets 409 for one more. Deleting an account deletes its entries and its villages. Deleting a village deletes its entries, but its loans play on, and their diaries and results can still be read.

### What a village can have

A village is never edited, and a player can keep 20. Anything outside these limits gets 400, with the `field` at fault.

| Field | Limits |
|-|-|
| `name`, of the village or an old stove | 1 to 80 characters, as for a prototype. At least one isn't white space, and none is a control character (U+0000 to U+001F, and U+007F to U+009F) |
| `households` | 1 to 12 |
| `id` | 1 to 20 letters from a to z, and unique in its village |
| `story` | at most 500 characters, and may be blank. Its only control characters are tabs, line feeds and carriage returns |
| `people` | 1 to 20 |
| `fuel` | `split_wood`, `damp_wood`, `branches`, `damp_branches`, `maize_cobs`, `damp_cobs` or `charcoal`. Rain makes any but charcoal damp |
| `rainy_days_percent` | 0 to 100 |
| an old stove's `design` | a prototype's ranges |
| `smoke_percent`, `fuel_percent` | 50 to 300. It's how much she'll put up with, where her old stove is 100 |
| `days_before_retry` | 1 to 14 |
| `schedule` | one to three of `breakfast`, `lunch` and `supper`, in that order, each with 1 to 7 `dishes`. She cooks those in turn, one a day |
| `dish` | `chai`, `uji`, `ugali`, `sukuma_wiki`, `rice`, `githeri`, `chapati` or `fish_stew` |
| `pot` | `small_sufuria` (20 cm), `sufuria` (28), `large_sufuria` (38), `clay_pot` (26) or `griddle` (28) |
| `minutes_allowed` | 1 to 600 |
| `minutes_away` | 0 to 120, and 0 if left out |

Savings are measured against the old stove, so it has to work. It's tried on each of her dishes, with and without three guests, and has to work both dry and rainy, whatever her `rainy_days_percent` is. If the pot or the fuel doesn't fit, it tips, or a dish is undercooked or scorched, the reply is 400 `old_stove_fails`, with the household, the dish and the need.

## The code

In src/, each group builds on the ones before it.
- **The physics** is in stove, kitchen, heat, fire, cooking and bench.
- **The cooks** are in wording, village, cast (the original six), needs, old_stove and meals.
- **A loan's records** are in tally, stay, diary, score, loan and entry.
- **The stored data** is in state, with each table's rules in rules/. access says who may open a row, and earnings says which loans count and what they earned.
- **The routes** are in accounts, households, prototypes, loans, diaries, results, villages and entries. They use join_code and paging, and main serves them.

Claims are beside their code, except for those in proofs/stay and privacy, which nothing calls. A module's tests are in its .tests file. They share the stoves and households in samples.tests, and the requests in scenes.tests. The scripts in test/ run the built server, and one of them runs the first example above.

To check a change, run `stet prove --thorough` and then `stet test --thorough --scripts`.
