# Notes

## Open questions
- **How long is a day?** The spec says "each day", but a trainee can't wait a real week for a diary. The service plays the days by itself, one every 10 seconds. `DAY_SECONDS=86400` makes them real days.
- **Are the figures close enough to the team's own?** The spec gives none, so the fuels, dishes, old stoves and heat coefficients are invented. They give the usual trade-offs, and aren't fitted to measurements.
- **Do players share the households, or see each other's work?** Here they don't. Each player has a private copy of the same households.

## Rules that must always hold
1. I'm credited with savings only for meals that were really cooked on my stove.
2. The heat that reaches the pot, the walls and the air never exceeds what the fuel gave.
3. Every rejection names the dish, and a need that my stove really failed to meet.
4. My diary adds up: each day of a loan is in it once, and what's written is never rewritten.
5. A household has only one of my stoves at a time, so no meal is counted twice.
6. Nobody else can see or change my prototypes, loans or diaries.
