# sandfall
This Stet package gives games destructible worlds of sand, water, oil and fire. It's for game makers
who want players to dig through dunes, flood tunnels and set oil alight. A game defines its
materials, edits the world, steps it and reads back cells to draw. Settled regions sleep until
they're disturbed, and sessions can be saved and replayed. The package does no input or output.

It's proved that moving never creates or destroys material, and that a step gives the same cells
whatever is asleep. That a saved file or a replay gives the same world again is only tested. The
last section has both lists in full.

## Try the demo
The demo makes up a world of 1280 by 800 cells. Over a thousand steps it digs through a dune,
floods a tunnel and sets a pool of oil alight.

    stet build demo/main.stet -o tmp/demo
    tmp/demo --out tmp/run                     # writes BMP pictures and session.replay
    tmp/demo --replay tmp/run/session.replay   # prints the same checksums and totals

Every 200 steps it prints a report of two lines, with a checksum of the cells, how much is asleep
and each material's total. A control character in a replay's names is shown as `?`.

## Use it in a game
Add the package with `stet add PATH/TO/THIS/FOLDER games/sandfall`. This program pours acid on a
stone floor, digs into a heap of sand, and then replays the session and draws its last world.

```stet
import games/sandfall { Definition, Material, Reaction, Replay, Session, World, air }
import games/sandfall/classic { sand, stone, water }

fn main() {
  // Start from the classic materials, or from Materials.new(), and add your own.
  var materials = classic.materials()
  acid = materials.add(Definition { name: "acid", state: :fluid, density: 1200 })
  materials.add_reaction(Reaction { of: (acid, stone), into: (water, air), chance: 20 })

  // The arguments are the width, the height and a seed. y runs downward.
  var world = World.new(materials, 60, 20, 42)
  _ = world.paint(:rectangle(0, 14, 60, 6), stone)
  _ = world.paint(:circle(15, 5, 5), sand)

  // A session is a world that records its edits. Without one, call world.step().
  var session = Session.new(world)
  for frame in 0..300 {
    if frame < 30 { _ = session.paint(:circle(45, 0, 1), acid, replacing: air) }
    session.step()
  }

  dug = session.paint(:circle(15, 9, 3), air, replacing: sand)
  Console.print("dug up {dug} grains")

  var replay = Replay.load(session.save())
  while replay.step() {}

  var row = List<Material>.filled(60, air)
  for y in 0..20 {
    replay.world().read_row(0, y, edit row)
    Console.print(row.map(material => " X#.~o^%'*a"[material..material + 1]).join(""))
  }
}
```

It prints the count, and then the world's 20 rows. Stone is `#`, sand is `.`, and `~` is the water
that the acid has left behind.

```text
dug up 26 grains
                                                            
                                                            
                                                            
                                                            
                                                            
                                                            
                                                            
                  .                                         
            .     ..                                        
           .       ..                                       
          ...     ...                                       
         ....     .....                                     
       ........ .......                                     
      ..................            ~                       
#########################~##~~~#####~~~~~#~~~~ ~~~~###~~~~~~
#########################~##~########~~~~~##~~~~~~~######~##
########################################~~##~~###~~~~###~~##
########################################~#########~~~####~##
########################################~#######~~~#########
########################################~###################
```

These are the calls that a game makes.

| Call | What it does |
|-|-|
| `World.new`, `World.from_cells` | Makes a world of air, or from a level's cells |
| `paint(shape, material, replacing)` | Fills a rectangle or a circle, and returns how many cells changed |
| `shove(shape, direction, distance, strength)` | Moves all that's in a shape, and returns how many cells it went |
| `add_reaction(reaction)` | Gives a world or a session one more reaction, from the next step on |
| `step()` | Advances the world. A cell falls at most one row, so most games take several a frame |
| `get(x, y)`, `read_row(x, y, out)`, `cells()` | Reads cells. Anywhere outside the world is `wall` |
| `totals()`, `totals_in(shape)` | Counts each material, in the whole world or in the part of a shape that's inside it |
| `is_asleep(x, y)`, `is_settled()` | Says whether a cell, or the whole world, is asleep |
| `save()`, `World.load(file)` | Saves the world as it is now, in half a byte a cell |
| `Session.new(world)`, `save()` | Records from here on. Read the world as `session.world` |
| `Replay.load(file)`, `step()`, `world()` | Plays a saved session |
| `into_session()` | Takes over from a replay at any step, and goes on recording |

## Players, crates and lifts
A world or a session can shove a shape `:left`, `:right`, `:up` or `:down`. Here a player falls,
lands on sand and wades through a pond.

```stet
import games/sandfall { Definition, Session, Shape, World }
import games/sandfall/classic { sand, water }

// The game keeps the player's position, and adds what each shove returns.
fn body(x: Int, y: Int) -> Shape { :rectangle(x, y, 2, 4) }

fn main() {
  // The player is a solid, so that steps leave it where it is.
  var materials = classic.materials()
  player = materials.add(Definition { name: "player", state: :solid })
  var session = Session.new(World.new(materials, 30, 16, 1))
  _ = session.paint(:rectangle(0, 14, 30, 2), sand)
  _ = session.paint(:rectangle(0, 12, 30, 2), water)
  var x = 2, y = 0
  _ = session.paint(body(x, y), player)

  for _ in 0..40 {
    fallen = session.shove(body(x, y), :down, 1)
    y += fallen
    if fallen == 0 { x += session.shove(body(x, y), :right, 1) }
    for _ in 0..4 { session.step() }
  }

  // The body holds only the player, so count in a shape that's a little larger.
  around = session.world.totals_in(:rectangle(x - 1, y - 1, 4, 6))
  Console.print("at ({x}, {y}), on sand: {around[sand] > 0}, wet: {around[water] > 0}")
  Console.print("{session.world.totals()[water]} of 60 cells of water are left")
}
```

It prints:

```text
at (28, 10), on sand: true, wet: true
60 of 60 cells of water are left
```

A shove is up to `distance` moves of one cell, and stops at the first that's blocked. Distance and
strength are 0 to 255, and strength is 0 unless it's given. Everything in the shape travels
together, air and water too, so a bucket keeps its load. Nothing falls, reacts or decays meanwhile.

A move works on each line of the shape: rows for left and right, and columns for up and down.
1. It looks at the `strength` + 1 cells just ahead, stopping short of the first solid.
2. The line's gap is the nearest air among them, or else the nearest other fluid, gases included.
3. If any line has no gap, the move is blocked, and changes nothing.
4. Otherwise each line advances into its gap, and what was in the gap goes to the back of the shape.

So a player with no strength stands on sand and wades through water, and a strong piston pushes both
ahead of it. Density, drag and friction play no part. A shape that's empty, holds any wall or lies
even partly outside the world doesn't move. A shove that returns 0 wakes nothing and isn't recorded,
so a standing player can shove downward in every frame.

## Materials
A world has 16 materials at most, counting `air` and `wall`, and each is a number that indexes your
palette. The classic set adds stone, sand, water, oil, fire, smoke, steam and burning oil, which
leaves room for six of your own.

- **State.** A `:solid` stays put, a `:powder` falls and piles up, and a `:fluid` also flows
  sideways.
- **Density.** The denser cell sinks, unless both are powders. Air's is 0, so a gas is a fluid with
  a negative density. A powder or a fluid that's given a density of 0 hangs in the air. A solid's
  density does nothing.
- **Drag** slows what sinks through a material, and **friction** slows its diagonal and sideways
  moves. Each is a number of steps in 256. A fluid with a friction of 0 sloshes forever, and a
  block of it can swing from side to side without ever falling.
- **Defaults.** Density is 1500, drag is 0 and friction is 16, unless you give them. A saved world
  or session keeps the densities and frictions that it was saved with.
- **A reaction** changes two touching cells together, and **a decay** changes one by itself. Their
  chances are out of 256. Two cells that touch are paired in about one step in four.

## Charms and curses
A world or a session can take one more reaction at any time. Here a player finds a charm, after
which water puts out burning oil.

```stet
import games/sandfall { Reaction, World }
import games/sandfall/classic { burning_oil, oil, steam, water }

fn main() {
  var world = World.new(classic.materials(), 4, 2, 1)
  _ = world.paint(:rectangle(0, 0, 4, 1), burning_oil)
  _ = world.paint(:rectangle(0, 1, 4, 1), water)
  for _ in 0..4 { world.step() }

  world.add_reaction(Reaction { of: (burning_oil, water), into: (oil, steam), chance: 256 })
  world.step()
  Console.print("step {world.steps}: {world.totals()[oil]} cells of oil are put out")
}
```

It prints:

```text
step 5: 2 cells of oil are put out
```

Adding a reaction changes no cell and takes no step, but it wakes the whole world for two steps.
It's refused for the same reasons as in a set of materials, and then nothing changes.
`world.materials` lists it last, and the set that the world was made from isn't touched. It can't be
removed or replaced. A saved world keeps it, and a replay adds it at the step where the game did.

## Saved files
A saved world holds its materials, size, seed, count of steps and cells. A saved session holds the
world that it started from, the game's edits and the step at which it was saved. Each file also has
a version and a checksum, and is written in the oldest version that can hold it.

| Version | What it holds |
|-|-|
| 1 | A world, or a session with its paints |
| 2 | A session with its paints and shoves |
| 3 | A session with its paints, its shoves and the reactions that were added to it |

This engine reads all three. It refuses a file of any other version, since other rules would play it
differently, and it refuses one that's damaged.

## Replays from strangers
Checking a replay's size or its `last_step` doesn't limit how long it takes. `Replay.load` plays all
the edits that come before the first step, `step()` plays all of the next step's, and one shove can
add 20 bytes to a file and over half a second to its time. The package sets no limit, so both load
and play such a file under a limit of your own. This game allows 2 s for each file that it's given.

```stet
import io
import tasks
import games/sandfall { Replay, World }

// Returns the replay's last world, or fails if it takes too long to get there.
fn play(file: [u8], limit: Duration) -> World {
  tasks.isolated(limits: tasks.Limits { cpu: :total(limit) }, () => {
    var replay = Replay.load(file)
    while replay.step() {}
    copy replay.world()
  })
}

fn main() {
  for name in Env.args() {
    world = play(io.read("{name}"), 2s) catch e {
      match e {
        tasks.StopReport(report) => Console.print("{name}: gave up, since {report}")
        else => Console.print("{name}: {e}")
      }

      continue
    }

    Console.print("{name}: played to step {world.steps}")
  }
}
```

Given a replay of 300 steps, one that would take minutes to load, and then the first again, it
prints:

```text
ordinary.replay: played to step 300
slow.replay: gave up, since the work used up its CPU time
ordinary.replay: played to step 300
```

The limit is on CPU time, and the replay runs on one thread, so leave room for your longest honest
one. Stet also logs each stop to standard error.

**This only works in a native program.** It doesn't build as JavaScript or Wasm, in a web page, or
in a library for another language. There, play the replay in a worker or a process that you can end.

## What to plan for
- **A surface that ripples isn't settled.** One stray drop can keep `is_settled` false for good, so
  a game that waits for it must limit its wait.
- **A grain can slide only one way from each cell.** If x + y is even, it can slide only down to the
  right, to (x + 1, y + 1). If x + y is odd, it can slide only down to the left, to (x - 1, y + 1).
  It does so if it can't fall and that cell holds a lighter fluid, such as air, unless it would pass
  between two solids. So **a settled world may still have grains on ledges,** even beside a drop.
- **To draw a chute that keeps no grains,** make each step one cell wide and one cell high, the
  highest included. The solid cell on top of each step needs an odd x + y if the chute runs down to
  the right, as in (0, 1), (1, 2), (2, 3). It needs an even x + y if it runs down to the left, as in
  (3, 1), (2, 2), (1, 3). Leave two cells clear above each step, and room below the end for the
  pile. The same chute one cell to either side can keep a grain on every step.
- **Fluids have no pressure,** so a flood doesn't rise in a tunnel that bends upward.
- **A fluid that can't be pushed passes to the back of a shape, even a tight piston.** With no air
  in reach, a piston goes through the water in a sealed pipe, and doesn't stop at it.
- **An engine refuses a file that's newer than it knows.** One shove makes a session's file version
  2, and one added reaction makes it version 3. So a player whose engine reads only version 1 can't
  play either, and one whose engine reads up to version 2 can't play the second.
- **Classic oil burns without air, and water doesn't put it out.** If you want water to, add this
  reaction, with `burning_oil`, `water`, `oil` and `steam` from the classic set:

  ```stet
  materials.add_reaction(Reaction { of: (burning_oil, water), into: (oil, steam), chance: 256 })
  ```
- **There's no limit on a world's area or a replay's length,** beyond 2^20 cells a side and 2^53
  steps. A game has to check any size that a stranger gives it. Neither a replay's size nor its
  `last_step` limits its time, so see "Replays from strangers".

## How it works
The world advances in two-by-two Margolus blocks, which shift by one cell in every other step. In a
block, cells react, then decay, and then trade places. Cells are kept two to a byte. The engine
resolves two *spans* of 32 blocks at once, with vector lookups in sixteen-entry tables. A span
sleeps when no roll of the dice could change it, and `is_asleep` answers for a *strip* of two spans
side by side. Rolls depend only on the seed, the step and the position, so neither sleep nor threads
can affect them. That's why a replay needs only the starting world and the edits.

## Speed
These are times for one step, on a shared Xeon with AVX-512, where they can nearly double when the
machine is busy. With only AVX2, they're a little over twice as long. In a game's plain `stet build`
they're about a tenth longer, since Stet only lets a package ask for AVX-512's wider lookups in a
build that checks its proofs, such as a release.

| A million cells | 1 thread | 4 threads |
|-|-|-|
| Everything moving and reacting | 0.23 ms | 0.09 ms |
| Everything moving | 0.09 ms | 0.04 ms |
| The demo, on average | 0.03 ms | 0.02 ms |
| Everything asleep | 0.0005 ms | 0.0005 ms |

A shove's time goes by its shape's area, its strength and its moves, and a count's by the area,
whatever the size of the world. A crate of 6 by 12 takes about 1 µs to move by a cell, and 0.2 µs to
find that it's blocked. A million cells take 4 to 9 ms a move.

Strength adds to that, since in every move each line searches up to `strength` + 1 cells for air,
and then shifts all that it pushes. At worst, the time goes by moves × (area + lines × strength).
These are times for 255 moves of a piston of 1 by 800, in a world of 1280 by 800.

| Ahead of the piston | Strength 0 | Strength 64 | Strength 255 |
|-|-|-|-|
| Air | 10 ms | 10 ms | 10 ms |
| Only water | 10 ms | 60 ms | 200 ms |
| As many columns of sand and water as it can push, and then air | 10 ms | 190 ms | 950 ms |

bench/ plays 3,600 frames of a game in a world of 2048 by 1024 cells, about 30% of them awake. It
paints, steps, reads a view, counts, saves and loads, and then replays the session. That takes 1.5
to 2.5 s on one thread and 1 to 2 s on four, in 8.5 MB.

    stet build bench/main.stet -o tmp/bench
    STET_CORES=1 tmp/bench --rounds 3

## What's proved, and what's tested
To check all of this, run `stet prove --thorough` and then `stet test --thorough --scripts`.

What's proved holds for any materials, seed and size, and after any paints, shoves, added reactions
and steps. `World.paint`, `World.shove`, `World.add_reaction`, `totals_in`, `World.step` and
`Replay.step` are also proved to come to an end, and can't panic unless the count of steps passes
2^56. That doesn't say how soon: a replay with many large edits at one step can take minutes over
that step, or over loading. For any other call, a promise holds only if the call doesn't panic.

The proofs rely on Stet's promise that a parallel loop has a plain loop's result. Their lemmas are
in engine/proofs/.

### Materials and reactions
**Proved:**
- A material, reaction or decay is added just as it was given, or else it's refused and nothing
  changes. A material is refused only if there are 16 already, or its name is taken. A reaction or
  decay is refused only if it names an undefined material, acts on wall or changes nothing, or if
  that pair or material already has one.
- A world or a session accepts the same reactions as its set of materials would, and lists a new one
  last. Its cells, materials, other reactions, decays, size, seed and count of steps stay the same.
  A reaction that's refused changes nothing, and wakes nothing.

**Only tested:**
- Density is 1500 and friction is 16, unless they're given.
- A refused reaction gets the error that says why.
- Adding a reaction to a world leaves other worlds and the game's own set alone.

### Making, painting and reading a world
**Proved:**
- A new world is all air, or has the cells that it was given. No paint, shove or step changes its
  materials, size or seed.
- `paint` changes the cells of its shape as asked, and no others. It returns 0 only if nothing
  changed. It's refused only for an undefined material, and then changes nothing.
- `read_row` and `cells` give just what `get` does.
- `totals_in` counts exactly the cells of its shape that are inside the world.

**Only tested:**
- `totals` counts the cells, and `paint` returns exactly how many it changed.

### Steps
**Proved:**
- A step gives every block just the cells that the plain rules in engine/rules.stet give it, as if
  nothing were asleep, on any number of threads.
- Moving never creates or destroys material, shifts a solid, makes a block's top row heavier, or
  passes between two solids that touch at a corner.
- A step keeps the world's total of each material that no reaction or decay uses or makes, such as
  the classic sand and stone.
- No step changes a cell of wall, so nothing leaves the world.

**Only tested:**
- The compiled vector code matches a second plain version, tests/plain.stet, cell for cell. It's
  tried on generated materials and edits, with one to four threads at both widths of vector, on the
  demo's whole run, and on the widest and tallest worlds. The two versions share their dice.
- The dice are fair, sand piles up, water finds its level and oil burns.
- A grain slides the way that "What to plan for" says, and a chute that's drawn as it says keeps no
  grains.
- A powder or a fluid with only a name and a state falls through air.
- A fluid with only a name, a state and a density other than air's finds its level in an open tank,
  and sleeps if it fills whole rows. That's tried in generated tanks of up to 24 by 12 cells, and in
  a few larger ones.

### Sleep
**Proved:**
- If `is_asleep` says that a cell is asleep, no roll could change either block that holds it. If
  `is_settled` is true, that goes for every cell.

**Only tested:**
- Settled regions fall asleep, distant ones stay so, and `is_asleep` and `is_settled` are then true.

### Shoves
**Proved:**
- A shove keeps the total of every material, and moves no solid that's outside its shape. All that's
  in the shape travels just as far as the shove returns, and stops short only where it's blocked.
- A single move follows the four rules under "Players, crates and lifts".
- A shove returns 0 if its shape is empty, holds wall or isn't wholly inside the world. One that
  returns 0 changes nothing, and wakes nothing.

**Only tested:**
- A whole shove makes just those moves, with the strength that it was given, and disturbs nothing
  else.

### Sessions, replays and files
**Proved:**
- A session's paints, shoves and steps keep the same promises as a world's. It records each paint
  that changed a cell and each shove that didn't return 0, in order, and each reaction that it
  takes, all with their steps.

**Only tested:**
- A replay of that record shows the same cells at every step, on one to four threads. It plays
  shoves and paints in the order that they were made, and adds each reaction at its step, also after
  a game has taken over and saved again.
- A loaded world carries on like the original, and a damaged file is refused.
- Each file gets the version that "Saved files" gives, and a sample of each version keeps its bytes.
- Worlds and sessions from an engine whose default density or friction was 0 play as they did there.
- The example under "Replays from strangers" gives up on a replay that's slow to load, slow in one
  step or endless, and then plays the next.

### The demo, the benchmark and the examples
**Proved:**
- No line that the demo reports of a replay holds a control character, such as a line feed.

**Only tested:**
- Each of the demo's reports is two lines, with one `?` for each control character in a name, and
  every other character as it was given.
- The demo's last world and session, and the benchmark's views, totals and files, keep their
  checksums.
- Each of the four programs on this page prints what's shown.

### Checked at run time
The package checks the ranges of sizes, coordinates, chances, distances and strengths, and that
`from_cells` gets width × height cells. Breaking one of those panics, and a world that doesn't fit
in memory stops the program.

`stet add` tells a game of 26 unproved guards, since it doesn't use the claims. The proofs rule out
those in painting, shoving, stepping, `totals_in` and `is_asleep`. The rest, in `totals`, loading
and saving a session, are checked at run time.
