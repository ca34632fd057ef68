# Reviews

## 2027-01-08, at 64fe23b

**No bug found.** I tried these on the built server:
- **Corrections:** about 50 odd bodies, strangers, repeated idempotency keys, and 300 races of three corrections against two loans. Each was made whole or not at all, and none changed an entry.
- **The largest input:** two accounts with 500 twelve-week loans each, to random households in 42 villages, through a kill, 20 seconds down and a new `DAY_SECONDS`. A separate script checked 36,000 meals against the rules for heat, needs and grudges, and recomputed every loan's totals and 82 scores. With 1,000 prototypes, the lists, results and handing in each took under 0.1 seconds.
- **Entries:** who sees them, a tie, a replacement, a player or an author leaving, and someone taking her name afterward.
- **Trouble:** full memory, wrong join codes, a data file cut short and a second server on the same folder. The last two are refused at startup.

I didn't try a clock that's set back, a full disk or old data.

### For the owner to decide
1. **Should a cook reject a fire that never needs feeding?** She asks that one load last as long as she's away, even if the dish is done long before. Take a village of one household: 2 people, `charcoal`, an old stove of 2, 24, 120, 20, `days_before_retry` 5, and only `chai` in a `sufuria`, with 25 minutes allowed and `minutes_away` 30. Lend her 35, 18, 90, 16. The chai is done in 10 minutes, but she says "a load lasted 26 minutes, and she's away for 30", and rejects the stove at 25 of 28 meals. It scores 2, and with `minutes_away` 0 it scores 25. That's true to the letter, but a trainee may doubt that it's a need that the stove "really failed to meet" (NOTES.md, rule 3).
2. **Should someone be able to remove another player's account?** Full memory stops everyone's days, as README.md warns. With a limit of 128 MB, five accounts within their quotas held a sixth player's loan at day 39, even after a restart, and its page didn't say why. Nothing was lost, and it caught up once they left. But only they can delete their data, so otherwise the server needs more memory.
3. **Should a misspelled query be refused?** `GET /prototypes/:id/results?villag=ID` answers 200 with the original six's results. An empty `village` gets 404, and a misspelled field in a body gets 400.
4. **Should names that look alike be refused?** "аnn", with a Cyrillic а, can join beside "ann", and a village's author has only the name to tell whose entry it is.

### Small things
- An empty `idempotency-key` header gets a correction refused with 400 `odd_key`, which isn't in README.md's list of reasons.
- A player can be named `key:join_code`, though a comment in src/join_code.stet says that none can. Her logins then share a limit with guesses at the join code. Logging in as her didn't lift that limit.
