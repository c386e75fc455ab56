// Recording and replaying. Steps are deterministic, so a recording only needs the world that it
// started from and the game's edits.

import bytes { Bytes }
import ./files { LoadError }
import ./materials { Material, MaterialError }
import ./shapes { Shape }
import ./snapshot { Snapshot }
import ./world { World }

// A call of paint, made when the world had taken that many steps.
data Edit { step: Size, shape: Shape, material: Material, replacing: Material? }

data Recording { start: Snapshot, edits: List<Edit>, last_step: Size }
Recording is Bytes

// A world that's being recorded. It can only be changed through the session, so no edit is missed.
pub type Session { pub readonly world: World, start: Snapshot, edits: List<Edit> = [] }

// Starts recording from the world as it is now.
pub fn Session.new(take world: World) -> Session {
  start = world.snapshot()
  Session { world, start }
}

// Does what World.paint does.
pub fn Session.paint(
  edit self,
  shape: Shape,
  material: Material,
  replacing: Material? = none,
) -> Size fails MaterialError {
  changed = @world.paint(shape, material, replacing)
  if changed > 0 {
    @edits.push(Edit { step: @world.steps, shape, material, replacing })
  }

  changed
}

pub fn Session.step(edit self) { @world.step() }

// The session so far, for Replay.load.
pub fn Session.save(self) -> List<u8> {
  files.wrap(:session, bytes.encode(Recording {
    start: @start,
    edits: @edits,
    last_step: @world.steps,
  }))
}

// Plays a saved session. At each step, it shows the world as it was after that step's edits.
pub type Replay {
  session: Session,
  // The edits still to come, with the next one last.
  pending: List<Edit>,
  // The world's count of steps when the session was saved.
  pub readonly last_step: Size,
}

// The whole file is checked here, so a replay can't fail partway through.
pub fn Replay.load(file: [u8]) -> Replay fails LoadError {
  recording = bytes.try_decode<Recording>(files.unwrap(:session, file)) else fail :damaged
  world = World.from_snapshot(recording.start)
  var step = world.steps
  for made in recording.edits {
    if made.step < step { fail :damaged }
    world.materials.check_defined([made.material, made.replacing else made.material]) catch _ {
      fail :damaged
    }

    step = made.step
  }

  if not step <= recording.last_step <= snapshot.max_saved_steps { fail :damaged }
  var replay = Replay {
    session: Session.new(world),
    pending: recording.edits.reversed(),
    last_step: recording.last_step,
  }

  replay.make_due_edits()
  replay
}

pub fn Replay.world(self) -> read World { @session.world }

// Plays one more step, or returns false if the replay is over.
pub fn Replay.step(edit self) -> Bool {
  if @session.world.steps == @last_step { return false }
  @session.step()
  @make_due_edits()
  true
}

// Lets the game take over from here. The session has all that's been played, and none of the rest.
pub fn Replay.into_session(take self) -> Session { take @session }

fn Replay.make_due_edits(edit self) {
  while @pending.last()?.step == @session.world.steps and @pending.pop() is some(due) {
    decreases @pending.size

    _ = @session.paint(due.shape, due.material, due.replacing) catch _ {
      panic("an edit's materials were checked when the replay was loaded")
    }
  }
}
