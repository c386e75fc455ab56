# Notes

## Open questions about the spec
- **How many materials does a game need?** The spec asks for sixteen-entry tables and leaves the
  mapping open. Each material gets one entry, so a world has 16: air, wall and 14 of the game's.
- **Is a pool with a partly filled top row "settled"?** Here it isn't. Its surface keeps rippling
  and stays awake, and the water below sleeps. Stopping it would leave slopes in the water.

## Rules that must always hold
1. Moving never creates or destroys material. Only reactions and my edits change the totals.
2. Every step gives exactly the cells that visiting each block, with nothing asleep, would give.
3. A region that has settled sleeps, and it wakes as soon as something disturbs it.
4. A replay shows the same world at every step, flickers included, on any number of threads.
5. A saved world carries on as the original would have, and a damaged file is refused.
6. An edit changes the cells that I asked for and no others, and nothing leaves the world.
