// Records a game's edits as it makes them, and plays them again.

import ./files { LoadError }
import ./lines { Direction }
import ./materials { Material, MaterialError, Reaction }
import ./recording { Addition, Checked, Edits, Paint, Shove, accepts_all, defines_all }
import ./runs { Runs }
import ./shapes { Shape }
import ./snapshot { Snapshot }
import ./world { Distance, Strength, World, is_addition, is_paint, is_shove, is_step }

// A world that's being recorded. It can only be changed through the session, so no edit is missed.
pub type Session {
  pub readonly world: World,
  // The steps, cells and reactions that it started from. Nothing else about a world ever changes.
  first_step: Size,
  first_cells: Runs,
  first_reactions: List<Reaction>,
  edits: Edits = Edits {},
}
  claim every pub method {
    @first_step == old @first_step
      and identical(@first_cells, old @first_cells)
      and @first_reactions == old @first_reactions
  }
  claim every pub method except [add_reaction] { @edits.additions == old @edits.additions }
  // Each of the world's reactions was either there from the start or recorded, and not both.
  claim @world.materials.reactions
    == @first_reactions + @edits.additions.map(added => added.reaction)

// Starts recording from the world as it is now.
pub fn Session.new(take world: World) -> Session {
  (first_step, first_cells) = (world.steps, Runs.of(world.packed_cells()))
  first_reactions = copy world.materials.reactions
  Session { world, first_step, first_cells, first_reactions }
}

// Does what World.paint does.
pub fn Session.paint(
  edit self,
  shape: Shape,
  material: Material,
  replacing: Material? = none,
) -> Size fails MaterialError {
  claim succeeds
    == (@world.materials.has(material) and @world.materials.has(replacing else material))
  claim if fails { identical(self, old self) }
  claim if succeeds { is_paint(old @world, @world, shape, material, replacing) }
  claim @world.steps == old @world.steps and @edits.shoves == old @edits.shoves

  // A paint is recorded just as it was made, unless it changed nothing.
  claim if succeeds and result > 0 {
    @edits.paints
      == old @edits.paints
        + [Paint { step: old @world.steps, shape: shape.compact(), material, replacing }]
  } else {
    @edits.paints == old @edits.paints and every y in 0..@world.height() {
      every x in 0..@world.width() { @world.get(x, y) == (old @world).get(x, y) }
    }
  }

  changed = @world.paint(shape, material, replacing)
  if changed > 0 {
    @edits.paints.push(Paint { step: @world.steps, shape: shape.compact(), material, replacing })
  }

  changed
}

// Does what World.shove does.
pub fn Session.shove(
  edit self,
  shape: Shape,
  direction: Direction,
  distance: Distance,
  strength: Strength = 0,
) -> Distance {
  claim is_shove(old @world, @world, shape, direction, distance, strength, result)
  claim @world.steps == old @world.steps and @edits.paints == old @edits.paints

  // A shove is recorded just as it was made, after the paints so far, unless it returned 0.
  claim if result == 0 {
    identical(self, old self)
  } else {
    @edits.shoves
      == old @edits.shoves + [
        Shove {
          step: old @world.steps,
          paints_before: @edits.paints.size,
          shape: shape.compact(),
          direction,
          distance: u8(distance),
          strength: u8(strength),
        },
      ]
  }

  moves = @world.shove(shape, direction, distance, strength)
  if moves > 0 {
    @edits.shoves.push(Shove {
      step: @world.steps,
      paints_before: @edits.paints.size,
      shape: shape.compact(),
      direction,
      distance: u8(distance),
      strength: u8(strength),
    })
  }

  moves
}

// Does what World.add_reaction does.
pub fn Session.add_reaction(edit self, reaction: Reaction) fails MaterialError {
  claim succeeds == (old @world).materials.accepts(reaction)
  claim @edits.paints == old @edits.paints and @edits.shoves == old @edits.shoves

  // It's recorded just as it was made, unless it's refused.
  claim if succeeds {
    is_addition(old @world, @world, reaction)
      and @edits.additions == old @edits.additions + [Addition { step: old @world.steps, reaction }]
  } else {
    identical(self, old self)
  }

  @world.add_reaction(reaction)
  @edits.additions.push(Addition { step: @world.steps, reaction })
}

pub fn Session.step(edit self) {
  claim is_step(old @world, @world) and @world.steps == old @world.steps + 1
  claim @edits == old @edits

  @world.step()
}

// The session so far, for Replay.load.
pub fn Session.save(self) -> List<u8> {
  cells = @first_cells.bytes()
  start = Snapshot { ..@world.snapshot(cells), steps: @first_step, reactions: @first_reactions }
  recording.write(start, @edits, @world.steps)
}

// Plays a saved session. At each step, it shows the world as it was after that step's edits.
pub type Replay {
  // Its paints are all of the file's. The first `kept` are those that have been played and changed
  // something, and those from `next` on are still to come.
  session: Session,
  kept: Size = 0,
  next: Size = 0,
  // The same, for its shoves.
  kept_shoves: Size = 0,
  next_shove: Size = 0,
  // The file's additions that are still to come. The session records each as it's played.
  coming: List<Addition>,
  // The world's count of steps when the session was saved.
  pub readonly last_step: Size,
} where kept <= next and kept_shoves <= next_shove
  claim @session.world.steps <= @last_step
  claim defines_all(@session.world.materials, @session.edits.paints)
  claim accepts_all(@session.world.materials, @coming)

// The whole file is checked here, so a replay can't fail partway through.
pub fn Replay.load(file: [u8]) -> Replay fails LoadError {
  Checked { start, edits, last_step } = take recording.read(file)
  Edits { paints, shoves, additions } = take edits
  var replay = Replay { session: Session.new(start), coming: additions, last_step }
  replay.session.edits.paints = paints
  replay.session.edits.shoves = shoves
  replay.make_due_edits()
  replay
}

pub fn Replay.world(self) -> read World { @session.world }

// Plays one more step, or returns false if the replay is over.
pub fn Replay.step(edit self) -> Bool {
  claim result == (old @session.world.steps < @last_step) and @last_step == old @last_step
  claim @session.world.steps == old @session.world.steps + Int(result)
  claim terminates
  claim never panics except [world.count_next_step]

  if @session.world.steps == @last_step { return false }
  @session.step()
  @make_due_edits()
  true
}

// Lets the game take over from here. The session has all that's been played, and none of the rest.
pub fn Replay.into_session(take self) -> Session {
  var session = take @session
  session.edits.paints.truncate(@kept)
  session.edits.shoves.truncate(@kept_shoves)
  session
}

fn Replay.make_due_edits(edit self) {
  @make_due_additions()
  @make_due_shoves()
  while @next < @session.edits.paints.size
      and @session.edits.paints[@next].step == @session.world.steps {
    decreases @session.edits.paints.size - @next

    due = @session.edits.paints[@next]
    changed = @session.world.paint(due.shape.expanded(), due.material, due.replacing) catch _ {
      panic("a paint's materials were checked when the replay was loaded")
    }

    @next += 1
    if changed > 0 {
      @session.edits.paints[@kept] = due
      @kept += 1
    }

    @make_due_shoves()
  }
}

fn Replay.make_due_additions(edit self) {
  while not @coming.is_empty() and @coming[0].step == @session.world.steps {
    decreases @coming.size

    due = @coming.remove(0)
    @session.add_reaction(due.reaction) catch _ {
      panic("its reactions were checked when the replay was loaded")
    }
  }
}

// Makes this step's shoves that come before the next paint.
fn Replay.make_due_shoves(edit self) {
  while @next_shove < @session.edits.shoves.size {
    decreases @session.edits.shoves.size - @next_shove

    due = @session.edits.shoves[@next_shove]
    if due.step != @session.world.steps or due.paints_before != @next { return }
    moves = @session.world.shove(due.shape.expanded(), due.direction, due.distance, due.strength)
    @next_shove += 1
    if moves > 0 {
      @session.edits.shoves[@kept_shoves] = Shove { ..due, paints_before: @kept }
      @kept_shoves += 1
    }
  }
}
