# Notes

## Rules that must always hold
1. Moving never creates or destroys material, in a step or in a shove. Only reactions, decays and my
   paints change the totals, and a shove never moves a solid that's outside its shape.
2. Every step gives exactly the cells that visiting each block, with nothing asleep, would give,
   whatever edits came before it.
3. A region that has settled sleeps, and it wakes as soon as something disturbs it.
4. A replay shows the same world at every step, with its shoves and its flickers, on any number of
   threads.
5. A saved world carries on as the original would have, and a damaged file is refused.
6. An edit changes the cells that I asked for and no others, and nothing leaves the world.
7. A powder or a fluid that I define with only a name and a state falls through air. Such a fluid
   finds its level in an open tank, and sleeps if it fills whole rows. It does both of those with
   any density that I give it, other than air's.
8. Every world and session that has been saved loads, and plays cell for cell as it did, whatever
   the defaults were then. Each is saved in the oldest version that can hold it, and the same
   definitions and edits always give the same bytes. An engine refuses a version that it doesn't
   know.
9. Adding a reaction changes no cell by itself, and one that's refused changes nothing at all.
10. Nothing in a replay can add a line or a control character to the demo's report.

## Other rules
- A side is at least 1 cell. A shape's numbers, and `read_row`'s position, are within ±2^30.
- A world's materials and decays are fixed when it's made.
- A solid's friction does nothing. Its density and friction are listed and saved like any other's,
  and have the same defaults. Air, wall and the classic stone have 0 for both.
- Air may react and decay.
- Cells touch along a side, and not at a corner. A cell that a reaction changes doesn't decay in
  that step.
- If a material reacts with itself, the first product goes to the cell whose x + y is even.
- A cell can slide diagonally between two powders.
- Fluids of equal density don't mix.
- A new or loaded world is all awake for its first two steps. A place outside the world is always
  asleep.
- A shove wakes only around the cells that one of its moves changed. One that carries air through
  air wakes nothing, but its moves count, and it's recorded.
- At each count of steps, a replay shows the world after the edits that were made at that count.
- A replay doesn't list an added reaction before its step. Taking over earlier leaves it out.
- A session is saved as version 3 if a reaction was added to it, even before its first step. Taking
  over from a replay before its first shove or added reaction gives a file of version 1 again.
- A saved world, or a session that starts from one, holds the reactions that the world was given
  along the way as if it had been made with them.
- A file that claims more than 2^53 steps is refused.
- The package accepts, keeps and saves any name. The demo hides just U+0000 to U+001F and U+007F to
  U+009F, so it prints U+2028, U+2029 and the marks that change the direction of text.
- The demo shows a replay's first world, every 200th step's and its last.
