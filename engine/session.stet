// Recording and replaying. Steps are deterministic, so a recording only needs the world that it
// started from and the game's edits.

import bytes { Bytes }
import ./files { LoadError }
import ./materials { Material, MaterialError }
import ./runs { Runs }
import ./shapes { CompactShape, Shape }
import ./snapshot { Snapshot }
import ./world { World, is_paint, is_step }

// A call of paint, made when the world had taken that many steps.
data Edit { step: Size, shape: Shape, material: Material, replacing: Material? }

data Recording { start: Snapshot, edits: List<Edit>, last_step: Size }
Recording is Bytes

// A session holds its edits in this form, which takes half the memory.
data CompactEdit { step: Size, shape: CompactShape, material: Material, replacing: Material? }

// This is written in just the same bytes as a Recording, with no copy of the edits.
data RecordingView { start: Snapshot, edits: [CompactEdit], last_step: Size }
RecordingView is Bytes

// A world that's being recorded. It can only be changed through the session, so no edit is missed.
pub type Session {
  pub readonly world: World,
  // The steps and cells that it started from. Nothing else about a world ever changes.
  first_step: Size,
  first_cells: Runs,
  edits: List<CompactEdit> = [],
}
  claim every pub method {
    @first_step == old @first_step and identical(@first_cells, old @first_cells)
  }

// Starts recording from the world as it is now.
pub fn Session.new(take world: World) -> Session {
  (first_step, first_cells) = (world.steps, Runs.of(world.packed_cells()))
  Session { world, first_step, first_cells }
}

// Does what World.paint does.
pub fn Session.paint(
  edit self,
  shape: Shape,
  material: Material,
  replacing: Material? = none,
) -> Size fails MaterialError {
  claim succeeds
    == (@world.materials.has(material) and @world.materials.has(replacing else material))
  claim if fails { identical(self, old self) }
  claim if succeeds { is_paint(old @world, @world, shape, material, replacing) }
  claim @world.steps == old @world.steps

  // An edit is recorded just as it was made, unless it changed nothing.
  claim if succeeds and result > 0 {
    @edits
      == old @edits
        + [CompactEdit { step: old @world.steps, shape: shape.compact(), material, replacing }]
  } else {
    @edits == old @edits and every y in 0..@world.height() {
      every x in 0..@world.width() { @world.get(x, y) == (old @world).get(x, y) }
    }
  }

  changed = @world.paint(shape, material, replacing)
  if changed > 0 {
    @edits.push(CompactEdit { step: @world.steps, shape: shape.compact(), material, replacing })
  }

  changed
}

pub fn Session.step(edit self) {
  claim is_step(old @world, @world) and @world.steps == old @world.steps + 1
  claim @edits == old @edits

  @world.step()
}

// The session so far, for Replay.load.
pub fn Session.save(self) -> List<u8> {
  cells = @first_cells.bytes()
  start = Snapshot { ..@world.snapshot(cells), steps: @first_step }
  recording = RecordingView { start, edits: @edits, last_step: @world.steps }
  size = start.size() + 20 * @edits.size
  files.write(:session, size, (edit file) => bytes.encode_to(recording, edit file))
}

// Plays a saved session. At each step, it shows the world as it was after that step's edits.
pub type Replay {
  // Its edits are all of the file's. The first `kept` are those that have been played and changed
  // something, and those from `next` on are still to come.
  session: Session,
  kept: Size = 0,
  next: Size = 0,
  // The world's count of steps when the session was saved.
  pub readonly last_step: Size,
} where kept <= next
  claim @session.world.steps <= @last_step
  claim every made in @session.edits { made.is_defined_in(@session.world) }

spec fn CompactEdit.is_defined_in(self, world: World) -> Bool {
  world.materials.has(@material) and world.materials.has(@replacing else @material)
}

// The whole file is checked here, so a replay can't fail partway through.
pub fn Replay.load(file: [u8]) -> Replay fails LoadError {
  var recording = bytes.try_decode<Recording>(files.unwrap(:session, file)) else fail :damaged
  edits = recording.edits.take().map(made => CompactEdit {
    step: made.step,
    shape: made.shape.compact(),
    material: made.material,
    replacing: made.replacing,
  })

  world = World.from_snapshot(recording.start)
  var step = world.steps
  for at, made in edits {
    invariant step >= world.steps and every earlier in edits[..at] { earlier.is_defined_in(world) }

    if made.step < step { fail :damaged }
    world.materials.check_defined([made.material, made.replacing else made.material]) catch _ {
      fail :damaged
    }

    step = made.step
  }

  if not step <= recording.last_step <= snapshot.max_saved_steps { fail :damaged }
  var replay = Replay { session: Session.new(world), last_step: recording.last_step }
  replay.session.edits = edits
  replay.make_due_edits()
  replay
}

pub fn Replay.world(self) -> read World { @session.world }

// Plays one more step, or returns false if the replay is over.
pub fn Replay.step(edit self) -> Bool {
  claim result == (old @session.world.steps < @last_step) and @last_step == old @last_step
  claim @session.world.steps == old @session.world.steps + Int(result)
  claim terminates
  claim never panics except [world.count_next_step]

  if @session.world.steps == @last_step { return false }
  @session.step()
  @make_due_edits()
  true
}

// Lets the game take over from here. The session has all that's been played, and none of the rest.
pub fn Replay.into_session(take self) -> Session {
  var session = take @session
  session.edits.truncate(@kept)
  session
}

fn Replay.make_due_edits(edit self) {
  while @next < @session.edits.size and @session.edits[@next].step == @session.world.steps {
    decreases @session.edits.size - @next

    due = @session.edits[@next]
    changed = @session.world.paint(due.shape.expanded(), due.material, due.replacing) catch _ {
      panic("an edit's materials were checked when the replay was loaded")
    }

    @next += 1
    if changed > 0 {
      @session.edits[@kept] = due
      @kept += 1
    }
  }
}
