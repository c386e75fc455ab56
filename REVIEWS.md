# Reviews

## Independent review, 2027-01-06
No bug turned up in the engine. There was one in the demo, which is fixed.

### The bug
`demo --replay` was given a game's session that ran from step 10 to step 160. It should have shown
how that started and ended. It printed nothing, wrote no picture and exited with 0. Any session's
last world was left out, unless its step was a multiple of 200.

### What was tried
These ran in a built game that had added the package, and all gave the right answers.
- README's example, and `stet prove deps`.
- 3,000 sessions with made-up materials, which were saved, loaded and taken over along the way.
  `totals` and `paint`'s count were compared with the cells. The 1,205 that came to rest, by a
  separate test of each cell, were asleep two steps later.
- Five million recordings with bytes changed, added or removed under a good checksum. Each was
  refused, or played and saved again.
- Worlds of 16,385 by 16,383 cells and with sides of 2^20, a session of three million calls of
  `paint`, and eight worlds stepped at once on several threads.
- How often cells react in each direction, whether piles lean, and flooding level tunnels.

### What the claims permitted
Claims now rule out each of these, none of which the code did:
- Refusing every material, or accepting a reaction and dropping it.
- A world that lost its seed or its first cells, or a `paint` that changed cells and returned 0.
- `read_row`, `cells` or a file's packed cells differing from `get`.
- `is_asleep` or `is_settled` being true of cells that could still change.
- Rules that let cells fall upward or leak through a diagonal wall, or a step that hung.
- A session that left out an edit, or a replay that panicked or stopped early.

The claim on a world's totals said nothing if any material could react. It now covers each material
that no reaction or decay names.

The claims still permit a world that never sleeps, wrong `totals`, a wrong count from `paint`, unfair
dice, and a file or a replay that gives other cells. Only tests would catch those.

### For the owner to decide
The first four are also at the top of NOTES.md. A new rule for movement would change old replays.
1. **Water seldom settles.** One drop on a flat floor was still awake after a million steps, so a
   game that waits for `is_settled` may wait forever. Letting it rest would leave slopes in pools.
2. **Floods don't rise.** In a U-shaped pipe, one arm stayed eight cells higher than the other, and
   the world slept. Pressure would need more than a block's four materials to go on.
3. **A game with the classic set has room for six materials of its own.** More would need wider
   cells, more lookups and a new file format.
4. **Classic oil burns without air.** A sealed tank burned away entirely. Other reactions in
   classic.stet could change that, and old replays would keep their own.
5. **Nothing limits a world's area or a replay's length, in practice.** A new world of 2^20 by 2^20
   cells stops the program for lack of memory, and a tiny replay may ask for 2^53 steps. A game that
   takes either from a stranger has to check the size or `last_step`. The package could refuse them.
6. **A fluid's default friction is 0.** Such a pool still sloshed after a million steps, where one
   with a friction of 10 slept after 903. README.md warns of it. The field could be required.

## Independent review, 2027-01-07
No bug turned up. This one came after shoves, counts within a shape and reactions added in play.

### What was tried
These all gave the right answers.
- 30,500 sessions with made-up materials, which mixed paints, shoves, added reactions and steps. After
  each, the cells, counts and results were compared with tests/plain.stet. Games took over from
  replays at random steps, and saved the same bytes as when they made those edits afresh. A refused
  reaction, or an edit that returned 0, never changed a file.
- 600 sessions of paints and steps, in a game that had added the package. They gave the same files and
  cells as the engines from before the tuning, before shoves and before added reactions. So did the
  game's release on one and four threads, and its build without AVX-512. engine/session.tests also
  passes as Wasm and as JavaScript.
- Saving and loading a world of 2^20 by 8,200 cells, whose file is over 4 GiB, and a session of four
  million shoves and two million calls of `paint`.
- Names that are empty, very long or hold a NUL, the extreme densities and seeds, shapes of 2^30, and
  files that were cut short or joined to themselves.
- A plain liquid and a plain gas in tanks from 2 by 2 to 1280 by 800. All found their level and slept,
  though the largest took about 300,000 steps.
- Adding a reaction through `world.materials`, `session.world` or a replay's world. None compiles.
- README's first example, and the demo with its replay piped in, linked to, empty, missing or a picture.

### What the claims permit
A single move is proved to follow README's four rules, but a whole shove isn't proved to be just those
moves. In a scratch copy, a shove that pushed with one more strength than it was given still met the
claims of `World.shove` and `Session.shove`. Four tests in tests/shoving.tests caught it. The claims
also permit a shove that rearranges powders and fluids far from its shape. The code does neither.

### For the owner to decide
1. **Checking a stranger's replay by its size and `last_step`, as README.md advises, doesn't limit how
   long it takes.** `Replay.load` plays all the edits that were made before the first step, so the
   game can't look first. In a classic world of 1280 by 800, paint stone over (0, 0, 1024, 800), shove
   it right by 255 and back 100 times, and save without a step. The file has 516,174 bytes, under 1%
   more than the world alone, and its `last_step` is 0. Loading it took 134 s, and each further shove
   adds about 20 bytes and 0.6 s. Edits at a later step would hold up one `Replay.step` in the same way.
   The package could let a game limit a replay's edits, or README.md could warn of this.

## Another independent review, 2027-01-07
No bug turned up. The code was the same as in the last review, so this one looked where that didn't.

### What was tried
These all gave the right answers. All but the last two ran in a game that had added the package.
- 412 sessions with up to 16 materials and dense tables of reactions, densities around 2^53, the rims
  of huge circles, and undoing by a copy of the session. They gave the same cells and files on 1 to 256
  threads, without AVX-512, with `--min`, as Wasm and as JavaScript. A world of 2^20 by 5,000 cells
  also stepped alike in Wasm. ARM, macOS and Windows weren't tried, since their runtimes aren't here.
- 6,000 stone tanks across the corners of regions, with one to six fluids in each. All settled in
  layers and slept. Water and oil drain from an hourglass, and drag slows a grain by about as much as
  it should.
- Stopping a replay by a CPU limit, in a shove or in a step on several threads. The next one played
  correctly. So `tasks.isolated` is a way for a native game to limit the last review's slow replay.
- 16 ways for a game to forge or edit a set of materials, a world, a session or a replay. None compiles.
- The benchmark runs the same number of instructions as before added reactions, to within 0.001%, and
  the engine from before them refuses version 3. `stet release` passes.
- The demo with 300 seeds, with bad arguments, and replaying into the folder that holds its replay.

### For the owner to decide
1. **A powder or a fluid that's given no density hangs in the air.** Add
   `Definition { name: "snow", state: :powder }`, and paint it over (1, 0, 3, 2) in a world of 5 by 5.
   The world is settled after two steps, and the snow hasn't moved after 10,000. A fluid does the same.
   The default density is air's, which NOTES.md's rule 7 leaves out. But README.md says that a powder
   falls, and gives the defaults of drag and friction alone. It could give this one too, or such a
   material could be refused unless its density is given.
2. **Whether sand slides off an edge depends on where the level is drawn.** A grain slides only to
   the right if its x + y is even, and only to the left if it's odd. With the classic set and seed 1,
   the grain in `#s.../##.../##...` stays for good, and the one in `##s../###../###..` falls. So a chute
   at 45 degrees, 40 rows tall, kept 40 of 100 grains, and kept one when it was a cell further right. An
   hourglass with a neck of two cells emptied, and kept 78 of 1,640 grains when it was a row higher. A game
   that waits for all the sand to arrive may wait forever. This comes with Margolus blocks, and a new
   rule would change old replays, but README.md could warn of it.
3. **A shove's time also goes by its strength,** though README.md names only its area and its moves. A
   piston of 1 by 800 cells took 10 ms for 255 moves through fluids with no strength. With a strength of
   255 it took 155 ms, and 1.1 s when it pushed 254 columns of sand and fluids ahead of it.
4. **The demo trusts a replay's names.** It prints them as they are, so a stranger's replay put an escape
   code and a false line, `step 999: checksum 00000000`, in its report.
