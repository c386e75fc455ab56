# Reviews

## Independent review, 2027-01-06
No bug turned up in the engine. There was one in the demo, which is fixed.

### The bug
`demo --replay` was given a game's session that ran from step 10 to step 160. It should have shown
how that started and ended. It printed nothing, wrote no picture and exited with 0. Any session's
last world was left out, unless its step was a multiple of 200.

### What was tried
These ran in a built game that had added the package, and all gave the right answers.
- README's example, and `stet prove deps`.
- 3,000 sessions with made-up materials, which were saved, loaded and taken over along the way.
  `totals` and `paint`'s count were compared with the cells. The 1,205 that came to rest, by a
  separate test of each cell, were asleep two steps later.
- Five million recordings with bytes changed, added or removed under a good checksum. Each was
  refused, or played and saved again.
- Worlds of 16,385 by 16,383 cells and with sides of 2^20, a session of three million calls of
  `paint`, and eight worlds stepped at once on several threads.
- How often cells react in each direction, whether piles lean, and flooding level tunnels.

### What the claims permitted
Claims now rule out each of these, none of which the code did:
- Refusing every material, or accepting a reaction and dropping it.
- A world that lost its seed or its first cells, or a `paint` that changed cells and returned 0.
- `read_row`, `cells` or a file's packed cells differing from `get`.
- `is_asleep` or `is_settled` being true of cells that could still change.
- Rules that let cells fall upward or leak through a diagonal wall, or a step that hung.
- A session that left out an edit, or a replay that panicked or stopped early.

The claim on a world's totals said nothing if any material could react. It now covers each material
that no reaction or decay names.

The claims still permit a world that never sleeps, wrong `totals`, a wrong count from `paint`, unfair
dice, and a file or a replay that gives other cells. Only tests would catch those.

### For the owner to decide
The first four are also at the top of NOTES.md. A new rule for movement would change old replays.
1. **Water seldom settles.** One drop on a flat floor was still awake after a million steps, so a
   game that waits for `is_settled` may wait forever. Letting it rest would leave slopes in pools.
2. **Floods don't rise.** In a U-shaped pipe, one arm stayed eight cells higher than the other, and
   the world slept. Pressure would need more than a block's four materials to go on.
3. **A game with the classic set has room for six materials of its own.** More would need wider
   cells, more lookups and a new file format.
4. **Classic oil burns without air.** A sealed tank burned away entirely. Other reactions in
   classic.stet could change that, and old replays would keep their own.
5. **Nothing limits a world's area or a replay's length, in practice.** A new world of 2^20 by 2^20
   cells stops the program for lack of memory, and a tiny replay may ask for 2^53 steps. A game that
   takes either from a stranger has to check the size or `last_step`. The package could refuse them.
6. **A fluid's default friction is 0.** Such a pool still sloshed after a million steps, where one
   with a friction of 10 slept after 903. README.md warns of it. The field could be required.
