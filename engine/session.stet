// Recording and replaying. Steps are deterministic, so a recording only needs the world that it
// started from and the game's edits.

import bytes { Bytes }
import ./files { LoadError }
import ./lines { Direction }
import ./materials { Material, MaterialError, Materials, Reaction, are_for_one_pair }
import ./runs { Runs }
import ./shapes { CompactShape, Shape }
import ./snapshot { Snapshot }
import ./world { Distance, Strength, World, is_addition, is_paint, is_shove, is_step }

// A call of paint, made when the world had taken that many steps.
data Paint { step: Size, shape: CompactShape, material: Material, replacing: Material? }

// A file calls its paints "edits", and that name is among its bytes.
data Recording { start: Snapshot, paints: List<Paint>, last_step: Size }
Recording is Bytes { paints as "edits" }

// This is written in just the same bytes as a Recording, with no copy of the paints.
data RecordingView { start: Snapshot, paints: [Paint], last_step: Size }
RecordingView is Bytes { paints as "edits" }

// A call of shove. Shoves are kept apart from the paints, and follow the Recording in a file, so a
// session that has none is saved just as it was before there were any.
data Shove {
  step: Size,
  // How many of the session's paints came first.
  paints_before: Size,
  shape: CompactShape,
  direction: Direction,
  distance: u8,
  strength: u8,
}

Shove is Bytes

// A call of add_reaction. These follow the shoves in a file. Only a step looks at reactions, so
// their place among that step's paints and shoves doesn't matter.
data Addition { step: Size, reaction: Reaction }
Addition is Bytes

// A world that's being recorded. It can only be changed through the session, so no edit is missed.
pub type Session {
  pub readonly world: World,
  // The steps, cells and reactions that it started from. Nothing else about a world ever changes.
  first_step: Size,
  first_cells: Runs,
  first_reactions: List<Reaction>,
  // Its paints, its shoves and the reactions that it took, each in the order that they were made.
  paints: List<Paint> = [],
  shoves: List<Shove> = [],
  additions: List<Addition> = [],
}
  claim every pub method {
    @first_step == old @first_step
      and identical(@first_cells, old @first_cells)
      and @first_reactions == old @first_reactions
  }
  claim every pub method except [add_reaction] { @additions == old @additions }
  // Each of the world's reactions was either there from the start or recorded, and not both.
  claim @world.materials.reactions == @first_reactions + @additions.map(added => added.reaction)

// Starts recording from the world as it is now.
pub fn Session.new(take world: World) -> Session {
  (first_step, first_cells) = (world.steps, Runs.of(world.packed_cells()))
  first_reactions = copy world.materials.reactions
  Session { world, first_step, first_cells, first_reactions }
}

// Does what World.paint does.
pub fn Session.paint(
  edit self,
  shape: Shape,
  material: Material,
  replacing: Material? = none,
) -> Size fails MaterialError {
  claim succeeds
    == (@world.materials.has(material) and @world.materials.has(replacing else material))
  claim if fails { identical(self, old self) }
  claim if succeeds { is_paint(old @world, @world, shape, material, replacing) }
  claim @world.steps == old @world.steps and @shoves == old @shoves

  // A paint is recorded just as it was made, unless it changed nothing.
  claim if succeeds and result > 0 {
    @paints
      == old @paints
        + [Paint { step: old @world.steps, shape: shape.compact(), material, replacing }]
  } else {
    @paints == old @paints and every y in 0..@world.height() {
      every x in 0..@world.width() { @world.get(x, y) == (old @world).get(x, y) }
    }
  }

  changed = @world.paint(shape, material, replacing)
  if changed > 0 {
    @paints.push(Paint { step: @world.steps, shape: shape.compact(), material, replacing })
  }

  changed
}

// Does what World.shove does.
pub fn Session.shove(
  edit self,
  shape: Shape,
  direction: Direction,
  distance: Distance,
  strength: Strength = 0,
) -> Distance {
  claim is_shove(old @world, @world, shape, direction, distance, strength, result)
  claim @world.steps == old @world.steps and @paints == old @paints

  // A shove is recorded just as it was made, after the paints so far, unless it returned 0.
  claim if result == 0 {
    identical(self, old self)
  } else {
    @shoves
      == old @shoves + [
        Shove {
          step: old @world.steps,
          paints_before: @paints.size,
          shape: shape.compact(),
          direction,
          distance: u8(distance),
          strength: u8(strength),
        },
      ]
  }

  moves = @world.shove(shape, direction, distance, strength)
  if moves > 0 {
    @shoves.push(Shove {
      step: @world.steps,
      paints_before: @paints.size,
      shape: shape.compact(),
      direction,
      distance: u8(distance),
      strength: u8(strength),
    })
  }

  moves
}

// Does what World.add_reaction does.
pub fn Session.add_reaction(edit self, reaction: Reaction) fails MaterialError {
  claim succeeds == (old @world).materials.accepts(reaction)
  claim @paints == old @paints and @shoves == old @shoves

  // It's recorded just as it was made, unless it's refused.
  claim if succeeds {
    is_addition(old @world, @world, reaction)
      and @additions == old @additions + [Addition { step: old @world.steps, reaction }]
  } else {
    identical(self, old self)
  }

  @world.add_reaction(reaction)
  @additions.push(Addition { step: @world.steps, reaction })
}

pub fn Session.step(edit self) {
  claim is_step(old @world, @world) and @world.steps == old @world.steps + 1
  claim @paints == old @paints and @shoves == old @shoves

  @world.step()
}

// The session so far, for Replay.load.
pub fn Session.save(self) -> List<u8> {
  cells = @first_cells.bytes()
  start = Snapshot { ..@world.snapshot(cells), steps: @first_step, reactions: @first_reactions }
  recording = RecordingView { start, paints: @paints, last_step: @world.steps }
  size = start.size() + 20 * @paints.size + 28 * @shoves.size + 20 * @additions.size
  version = @file_version()
  files.write(:session, version, size, (edit file) => {
    bytes.encode_to(recording, edit file)
    if version >= files.shoves_version { bytes.encode_to(@shoves, edit file) }
    if version >= files.additions_version { bytes.encode_to(@additions, edit file) }
  })
}

// The oldest version that can hold all that it has recorded.
fn Session.file_version(self) -> u8 {
  if not @additions.is_empty() { return files.additions_version }
  if @shoves.is_empty() { files.base_version } else { files.shoves_version }
}

// Plays a saved session. At each step, it shows the world as it was after that step's edits.
pub type Replay {
  // Its paints are all of the file's. The first `kept` are those that have been played and changed
  // something, and those from `next` on are still to come.
  session: Session,
  kept: Size = 0,
  next: Size = 0,
  // The same, for its shoves.
  kept_shoves: Size = 0,
  next_shove: Size = 0,
  // The file's additions that are still to come. The session records each as it's played.
  coming: List<Addition>,
  // The world's count of steps when the session was saved.
  pub readonly last_step: Size,
} where kept <= next and kept_shoves <= next_shove
  claim @session.world.steps <= @last_step
  claim every made in @session.paints { made.is_defined_in(@session.world) }
  claim accepts_all(@session.world.materials, @coming)

// Whether a set accepts each of these reactions, and still would after taking the others.
spec fn accepts_all(materials: Materials, additions: [Addition]) -> Bool {
  every at in 0..additions.size {
    materials.accepts(additions[at].reaction) and every earlier in 0..at {
      not are_for_one_pair(additions[earlier].reaction, additions[at].reaction)
    }
  }
}

spec fn Paint.is_defined_in(self, world: World) -> Bool {
  world.materials.has(@material) and world.materials.has(@replacing else @material)
}

// The whole file is checked here, so a replay can't fail partway through.
pub fn Replay.load(file: [u8]) -> Replay fails LoadError {
  var (recording, shoves, additions) = decode(file)
  paints = recording.paints.take()
  world = World.from_snapshot(recording.start)
  var step = world.steps
  for at, made in paints {
    invariant step >= world.steps and every earlier in paints[..at] { earlier.is_defined_in(world) }

    if made.step < step { fail :damaged }
    world.materials.check_defined([made.material, made.replacing else made.material]) catch _ {
      fail :damaged
    }

    step = made.step
  }

  if not step <= recording.last_step <= snapshot.max_saved_steps { fail :damaged }
  if not are_in_order(shoves, paints, world.steps, recording.last_step) { fail :damaged }
  if not can_be_added(additions, world, recording.last_step) { fail :damaged }
  var replay = Replay {
    session: Session.new(world),
    coming: additions,
    last_step: recording.last_step,
  }

  replay.session.paints = paints
  replay.session.shoves = shoves
  replay.make_due_edits()
  replay
}

fn decode(file: [u8]) -> (Recording, List<Shove>, List<Addition>) fails LoadError {
  contents = files.unwrap(:session, file)
  version = files.version_of(:session, file)
  var at = 0, shoves = List<Shove>(), additions = List<Addition>()
  recording = bytes.try_decode_at<Recording>(contents, edit at) else fail :damaged
  if version >= files.shoves_version {
    shoves = bytes.try_decode_at<List<Shove>>(contents, edit at) else fail :damaged
  }

  if version >= files.additions_version {
    additions = bytes.try_decode_at<List<Addition>>(contents, edit at) else fail :damaged
  }

  if at != contents.size { fail :damaged }
  (recording, shoves, additions)
}

// Whether each shove comes after the last one, at a step between those of the paints around it.
fn are_in_order(shoves: [Shove], paints: [Paint], first_step: Size, last_step: Size) -> Bool {
  var step = first_step, painted = 0
  for shove in shoves {
    if not painted <= shove.paints_before <= paints.size { return false }
    painted = shove.paints_before
    earliest = if painted > 0 { max(step, paints[painted - 1].step) } else { step }
    latest = if painted < paints.size { paints[painted].step } else { last_step }
    if not earliest <= shove.step <= latest { return false }
    step = shove.step
  }

  true
}

// Whether a world would take each reaction in turn, at steps that are in order.
fn can_be_added(additions: [Addition], world: World, last_step: Size) -> Bool {
  claim if result { accepts_all(world.materials, additions) }

  var materials = copy world.materials, step = world.steps
  for at, addition in additions {
    invariant materials.reactions
      == world.materials.reactions + additions[..at].map(added => added.reaction)

    if not step <= addition.step <= last_step { return false }
    materials.add_reaction(addition.reaction) catch _ { return false }
    step = addition.step
  }

  true
}

pub fn Replay.world(self) -> read World { @session.world }

// Plays one more step, or returns false if the replay is over.
pub fn Replay.step(edit self) -> Bool {
  claim result == (old @session.world.steps < @last_step) and @last_step == old @last_step
  claim @session.world.steps == old @session.world.steps + Int(result)
  claim terminates
  claim never panics except [world.count_next_step]

  if @session.world.steps == @last_step { return false }
  @session.step()
  @make_due_edits()
  true
}

// Lets the game take over from here. The session has all that's been played, and none of the rest.
pub fn Replay.into_session(take self) -> Session {
  var session = take @session
  session.paints.truncate(@kept)
  session.shoves.truncate(@kept_shoves)
  session
}

fn Replay.make_due_edits(edit self) {
  @make_due_additions()
  @make_due_shoves()
  while @next < @session.paints.size and @session.paints[@next].step == @session.world.steps {
    decreases @session.paints.size - @next

    due = @session.paints[@next]
    changed = @session.world.paint(due.shape.expanded(), due.material, due.replacing) catch _ {
      panic("a paint's materials were checked when the replay was loaded")
    }

    @next += 1
    if changed > 0 {
      @session.paints[@kept] = due
      @kept += 1
    }

    @make_due_shoves()
  }
}

fn Replay.make_due_additions(edit self) {
  while not @coming.is_empty() and @coming[0].step == @session.world.steps {
    decreases @coming.size

    due = @coming.remove(0)
    @session.add_reaction(due.reaction) catch _ {
      panic("its reactions were checked when the replay was loaded")
    }
  }
}

// Makes this step's shoves that come before the next paint.
fn Replay.make_due_shoves(edit self) {
  while @next_shove < @session.shoves.size {
    decreases @session.shoves.size - @next_shove

    due = @session.shoves[@next_shove]
    if due.step != @session.world.steps or due.paints_before != @next { return }
    moves = @session.world.shove(due.shape.expanded(), due.direction, due.distance, due.strength)
    @next_shove += 1
    if moves > 0 {
      @session.shoves[@kept_shoves] = Shove { ..due, paints_before: @kept }
      @kept_shoves += 1
    }
  }
}
