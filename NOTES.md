# Notes

## Open questions about the spec
- Should the demo also hide U+2028, U+2029 and the marks that change the direction of text? They
  aren't among the control characters that it was asked to hide, so it prints them, but some editors
  break a line at the first two.

## Rules that must always hold
1. Moving never creates or destroys material. Only reactions and my edits change the totals.
2. Every step gives exactly the cells that visiting each block, with nothing asleep, would give.
3. A region that has settled sleeps, and it wakes as soon as something disturbs it.
4. A replay shows the same world at every step, flickers included, on any number of threads.
5. A saved world carries on as the original would have, and a damaged file is refused.
6. An edit changes the cells that I asked for and no others, and nothing leaves the world.
7. A fluid that I define with only a name, a state and a density other than air's finds its level in
   an open tank, and sleeps if it fills whole rows.
8. Every world and session that was saved with this version of the files loads, and plays cell for
   cell as it did, whatever the defaults were then.
9. A shove never creates or destroys material, and never moves a solid that's outside its shape.
10. After a shove, every step is still what it would be with nothing asleep.
11. A replay with shoves shows the same world at every step, on any number of threads.
12. A world, or a session that has recorded only paints, is saved in the same bytes as before there
    were shoves. An engine from before then refuses a session that has a shove.
13. Adding a reaction changes no cell by itself, and one that's refused changes nothing at all.
14. A game that never adds a reaction in the middle of play gets the same cells and the same files
    as before it could, and is no slower.
15. A powder or a fluid that I define with only a name and a state falls through air.
16. A game that gives every density gets the same cells and files as when the default was 0.
17. Nothing in a replay can add a line or a control character to the demo's report.

## Other rules
- A side is 1 to 2^20 cells. A shape's numbers, and `read_row`'s position, are within ±2^30.
- A world's materials and decays are fixed when it's made. It can take more reactions at any time,
  each from the next step on, but none can be removed or replaced.
- Materials' names differ, and `wall` never reacts or decays.
- A solid's density and friction do nothing, but they're listed and saved like any other's, and have
  the same defaults. Air, wall and the classic stone have 0 for both.
- Each pair of materials has at most one reaction, and each material one decay. One that changes
  nothing is refused. Air may react and decay.
- Cells touch along a side, and not at a corner. A cell that a reaction changes doesn't decay in
  that step.
- If a material reacts with itself, the first product goes to the cell whose x + y is even.
- Nothing slides diagonally between two solids, but it can between powders.
- Fluids of equal density don't mix.
- A new or loaded world is all awake for its first two steps. So is one that has just taken a
  reaction, even if none of its cells could react.
- At each count of steps, a replay shows the world after the edits that were made at that count.
  Shoves and paints are played in the order that they were made.
- A replay adds each reaction at the count of steps at which the game did, and doesn't list it before
  then. Taking over earlier leaves it out.
- A shove wakes only around the cells that one of its moves changed. One that carries air through
  air wakes nothing, but its moves count, and it's recorded.
- A shove that returns 0 wakes nothing and isn't recorded.
- A session is saved as version 3 if a reaction was added to it, even before its first step, or else
  as version 2 if it has a shove. Every other file is version 1. So taking over from a replay before
  its first shove or added reaction gives a file of version 1 again.
- A saved world, or a session that starts from one, holds the reactions that the world was given
  along the way as if it had been made with them.
- A file of any other version is refused, since other rules would play it differently. So is one
  that claims more than 2^53 steps.
- A count within a shape leaves out the wall beyond the world's edges.
- The package accepts, keeps and saves any name. The demo hides just U+0000 to U+001F and U+007F to
  U+009F.
- The demo shows a replay's first world, every 200th step's and its last.
