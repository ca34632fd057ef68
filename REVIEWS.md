# Reviews

## 2027-01-08, at 64fe23b

**No bug found.** I tried these on the built server:
- **Corrections:** about 50 odd bodies, strangers, repeated idempotency keys, and 300 races of three corrections against two loans. Each was made whole or not at all, and none changed an entry.
- **The largest input:** two accounts with 500 twelve-week loans each, to random households in 42 villages, through a kill, 20 seconds down and a new `DAY_SECONDS`. A separate script checked 36,000 meals against the rules for heat, needs and grudges, and recomputed every loan's totals and 82 scores. With 1,000 prototypes, the lists, results and handing in each took under 0.1 seconds.
- **Entries:** who sees them, a tie, a replacement, a player or an author leaving, and someone taking her name afterward.
- **Trouble:** full memory, wrong join codes, a data file cut short and a second server on the same folder. The last two are refused at startup.

I didn't try a clock that's set back, a full disk or old data.

### For the owner to decide
1. **Should a cook reject a fire that never needs feeding?** She asks that one load last as long as she's away, even if the dish is done long before. Take a village of one household: 2 people, `charcoal`, an old stove of 2, 24, 120, 20, `days_before_retry` 5, and only `chai` in a `sufuria`, with 25 minutes allowed and `minutes_away` 30. Lend her 35, 18, 90, 16. The chai is done in 10 minutes, but she says "a load lasted 26 minutes, and she's away for 30", and rejects the stove at 25 of 28 meals. It scores 2, and with `minutes_away` 0 it scores 25. That's true to the letter, but a trainee may doubt that it's a need that the stove "really failed to meet" (NOTES.md, rule 3).
2. **Should someone be able to remove another player's account?** Full memory stops everyone's days, as README.md warns. With a limit of 128 MB, five accounts within their quotas held a sixth player's loan at day 39, even after a restart, and its page didn't say why. Nothing was lost, and it caught up once they left. But only they can delete their data, so otherwise the server needs more memory.
3. **Should a misspelled query be refused?** `GET /prototypes/:id/results?villag=ID` answers 200 with the original six's results. An empty `village` gets 404, and a misspelled field in a body gets 400.
4. **Should names that look alike be refused?** "аnn", with a Cyrillic а, can join beside "ann", and a village's author has only the name to tell whose entry it is.

### Small things
- An empty `idempotency-key` header gets a correction refused with 400 `odd_key`, which isn't in README.md's list of reasons.
- A player can be named `key:join_code`, though a comment in src/join_code.stet says that none can. Her logins then share a limit with guesses at the join code. Logging in as her didn't lift that limit.

## 2027-01-08, at 1f943c2

**One bug found.** I looked where the review above didn't. It was all on the built server, except for the clock and the disk, which were simulated.
- **Old data:** folders written by the builds at 1535530 and 891928d, and killed with loans out. Diaries, tokens, cursors and repeated keys carried over, and the loans went on to the same score. The older builds refused the upgraded folders without harming them. After an upgrade and 85 seconds down, 900 twelve-week loans caught up in under 2 seconds.
- **A clock set back three hours** over a restart, with a recall and a new loan meanwhile. The order of loans held. Loans that were already out waited for the clock, and then finished.
- **A full disk** for 35 game days. Writes and logins got 507, and reads went on. Every day was played once there was room, and was still there after a power cut.
- **Joining and leaving:** 100 joins at once, codes with spaces or accents, logins during wrong guesses, and 100 players who left while lending and setting villages. None of their villages was left behind.
- **Odd input:** ids of up to 60,000 characters, NULs, day numbers, another player's cursor, and a page whose last row had been deleted.

### Bug: an account with nothing in it can take far more than 65 MB, and stop everyone's days
**Input.** Ann sends `POST /villages` with a new `idempotency-key` header, deletes that village, and repeats. It's a large village within the limits: 12 households with 21 dishes each, and each story is 500 emoji. She never has more than one, and has no prototypes or loans.

**The right answer.** README.md says that "a full account takes up to about 65 MB of memory", and that's all an operator has to size the server by. So Ann should stay within that, or be the only one who's refused.

**What it did.** Every request succeeded.
- With no `STET_MEMORY`, 10,000 rounds took 73 seconds, and the server grew from 13 MB to 576 MB. With no village left, it was still 572 MB after a restart.
- With `STET_MEMORY=256M`, Ann did 3,000 rounds, and the server was at 128 MB. Bob and Cat then each made 500 twelve-week loans, at `DAY_SECONDS=1`. Most of those stopped near day 60, and hadn't moved 70 seconds later. Bob's new prototype got 507, and Ann's lists had nothing for her to delete. The days went on once she deleted her account.
- In the same run without the header, Ann left the server at 21 MB, and the loans reached day 84 in 109 MB.

Nothing was lost. It takes a script, but any player can do it, even with `JOIN_CODE` set.

### For the owner to decide
1. **Should a late breakfast count against supper?** NOTES.md says that a grudge covers a dish at any mealtime, and that can decide a score. Take a household of 5 on `split_wood`, with no rain, an old stove of 2, 24, 200, 45, both percentages of her tolerance at 300 and `days_before_retry` 5. She makes `chai` in a `sufuria` twice a day, with 12 minutes allowed at breakfast and 60 at supper. Lend her 20, 13, 60, 12. Supper is rejected with "it took 15 minutes, and she had 12", beside `minutes_allowed` 60. She rejects 53 of 56 meals and saves 2 percent, where with 60 minutes at both she saves 50.
2. **Should a complaint about smoke give her limit?** Give that household `smoke_percent` 50, and only `ugali` at supper. She says that she "needs less smoke: it smoked 98% as much as her old stove", and goes back to the smokier one for 25 of 28 meals. That's within the rules, but the diary doesn't say that she wanted half.
3. **Should a few typing slips hold up a class?** Thirty trainees at one address joined at once, six of them with a wrong code. Eleven of the 24 with the right code got 429. After 34 wrong codes from that address, 28 of 30 right ones did. README.md warns of this, and players who had joined could still log in.
4. **Should `/healthz` say when the days have stopped?** It answered 200 with a full disk, and with full memory.
