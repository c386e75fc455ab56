// Records a game's edits as it makes them.

import ./lines { Direction }
import ./materials { Material, MaterialError, Reaction }
import ./recording { Addition, Edits, Paint, Shove }
import ./runs { Runs }
import ./shapes { Shape }
import ./snapshot { Snapshot }
import ./world { Distance, Strength, World, is_addition, is_paint, is_shove, is_step }

// A world's steps, cells and reactions when recording began. Its size, its seed and the rest of its
// materials never change, so a session saves those from the world as it is at the end.
pub data Origin { steps: Size, cells: Runs, reactions: List<Reaction> }

pub fn Origin.of(world: World) -> Origin {
  cells = Runs.of(world.packed_cells())
  Origin { steps: world.steps, cells, reactions: world.materials.reactions }
}

// Whether each of a world's reactions was either there from the start or recorded, and not both.
pub spec fn Origin.accounts_for(self, world: World, additions: [Addition]) -> Bool {
  world.materials.reactions == @reactions + additions.map(added => added.reaction)
}

// A world that's being recorded. It can only be changed through the session, so no edit is missed.
pub type Session { pub readonly world: World, origin: Origin, edits: Edits }
  claim every pub method { identical(@origin, old @origin) }
  claim every pub method except [add_reaction] { @edits.additions == old @edits.additions }
  claim @origin.accounts_for(@world, @edits.additions)

// Starts recording from the world as it is now.
pub fn Session.new(take world: World) -> Session {
  origin = Origin.of(world)
  Session { world, origin, edits: Edits {} }
}

// Goes on recording a world that these edits have led to.
internal fn Session.resume(take world: World, take origin: Origin, take edits: Edits) -> Session {
  proved require origin.accounts_for(world, edits.additions)

  Session { world, origin, edits }
}

// Does what World.paint does.
pub fn Session.paint(
  edit self,
  shape: Shape,
  material: Material,
  replacing: Material? = none,
) -> Size fails MaterialError {
  claim succeeds
    == (@world.materials.has(material) and @world.materials.has(replacing else material))
  claim if fails { identical(self, old self) }
  claim if succeeds { is_paint(old @world, @world, shape, material, replacing) }
  claim @world.steps == old @world.steps and @edits.shoves == old @edits.shoves

  // A paint is recorded just as it was made, unless it changed nothing.
  claim if succeeds and result > 0 {
    @edits.paints
      == old @edits.paints
        + [Paint { step: old @world.steps, shape: shape.compact(), material, replacing }]
  } else {
    @edits.paints == old @edits.paints and every y in 0..@world.height() {
      every x in 0..@world.width() { @world.get(x, y) == (old @world).get(x, y) }
    }
  }

  changed = @world.paint(shape, material, replacing)
  if changed > 0 {
    @edits.paints.push(Paint { step: @world.steps, shape: shape.compact(), material, replacing })
  }

  changed
}

// Does what World.shove does.
pub fn Session.shove(
  edit self,
  shape: Shape,
  direction: Direction,
  distance: Distance,
  strength: Strength = 0,
) -> Distance {
  claim is_shove(old @world, @world, shape, direction, distance, strength, result)
  claim @world.steps == old @world.steps and @edits.paints == old @edits.paints

  // A shove is recorded just as it was made, after the paints so far, unless it returned 0.
  claim if result == 0 {
    identical(self, old self)
  } else {
    @edits.shoves
      == old @edits.shoves + [
        Shove {
          step: old @world.steps,
          paints_before: @edits.paints.size,
          shape: shape.compact(),
          direction,
          distance: u8(distance),
          strength: u8(strength),
        },
      ]
  }

  moves = @world.shove(shape, direction, distance, strength)
  if moves > 0 {
    @edits.shoves.push(Shove {
      step: @world.steps,
      paints_before: @edits.paints.size,
      shape: shape.compact(),
      direction,
      distance: u8(distance),
      strength: u8(strength),
    })
  }

  moves
}

// Does what World.add_reaction does.
pub fn Session.add_reaction(edit self, reaction: Reaction) fails MaterialError {
  claim succeeds == (old @world).materials.accepts(reaction)
  claim @edits.paints == old @edits.paints and @edits.shoves == old @edits.shoves

  // It's recorded just as it was made, unless it's refused.
  claim if succeeds {
    is_addition(old @world, @world, reaction)
      and @edits.additions == old @edits.additions + [Addition { step: old @world.steps, reaction }]
  } else {
    identical(self, old self)
  }

  @world.add_reaction(reaction)
  @edits.additions.push(Addition { step: @world.steps, reaction })
}

pub fn Session.step(edit self) {
  claim is_step(old @world, @world) and @world.steps == old @world.steps + 1
  claim @edits == old @edits

  @world.step()
}

// The session so far, for Replay.load.
pub fn Session.save(self) -> List<u8> {
  cells = @origin.cells.bytes()
  start = Snapshot { ..@world.snapshot(cells), steps: @origin.steps, reactions: @origin.reactions }
  recording.write(start, @edits, @world.steps)
}
