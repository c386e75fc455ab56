// Plays a saved session.

import ./files { LoadError }
import ./playlist { Playlist }
import ./recording { Addition, Checked, Edits, Paint, Shove, accepts_all, defines_all }
import ./session { Origin, Session }
import ./world { World }

// At each step, it shows the world as it was after that step's edits.
pub type Replay {
  world: World,
  origin: Origin,
  paints: Playlist<Paint>,
  shoves: Playlist<Shove>,
  additions: Playlist<Addition>,
  // The world's count of steps when the session was saved.
  pub readonly last_step: Size,
}
  claim @world.steps <= @last_step
  // No edit that's still to come will be refused.
  claim defines_all(@world.materials, @paints.coming())
  claim accepts_all(@world.materials, @additions.coming())
  // A session that takes over needs this.
  claim @origin.accounts_for(@world, @additions.past())

// The whole file is checked here, so a replay can't fail partway through.
pub fn Replay.load(file: [u8]) -> Replay fails LoadError {
  Checked { start, edits, last_step } = take recording.read(file)
  Edits { paints, shoves, additions } = take edits
  origin = Origin.of(start)
  var replay = Replay {
    world: start,
    origin,
    paints: Playlist.new(paints),
    shoves: Playlist.new(shoves),
    additions: Playlist.new(additions),
    last_step,
  }

  replay.play_due_edits()
  replay
}

pub fn Replay.world(self) -> read World { @world }

// Plays one more step, or returns false if the replay is over.
pub fn Replay.step(edit self) -> Bool {
  claim result == (old @world.steps < @last_step) and @last_step == old @last_step
  claim @world.steps == old @world.steps + Int(result)
  claim terminates
  claim never panics except [world.count_next_step]

  if @world.steps == @last_step { return false }
  @world.step()
  @play_due_edits()
  true
}

// Lets the game take over from here. The session has all that's been played, and none of the rest.
pub fn Replay.into_session(take self) -> Session {
  edits = Edits {
    paints: (take @paints).into_past(),
    shoves: (take @shoves).into_past(),
    additions: (take @additions).into_past(),
  }

  Session.resume(take @world, take @origin, edits)
}

// Plays the edits that were made at the world's count of steps.
fn Replay.play_due_edits(edit self) {
  @play_due_additions()
  @play_due_shoves()
  while @paints.next() is some(due) and due.step == @world.steps {
    decreases @paints.left()

    changed = @world.paint(due.shape.expanded(), due.material, due.replacing) catch _ {
      panic("a paint's materials were checked when the replay was loaded")
    }

    if changed > 0 { @paints.keep(due) } else { @paints.skip() }
    @play_due_shoves()
  }
}

fn Replay.play_due_additions(edit self) {
  while @additions.next() is some(due) and due.step == @world.steps {
    decreases @additions.left()

    @world.add_reaction(due.reaction) catch _ {
      panic("its reactions were checked when the replay was loaded")
    }

    @additions.keep(due)
  }
}

// Plays this step's shoves that come before the next paint.
fn Replay.play_due_shoves(edit self) {
  while @shoves.next() is some(due) and due.step == @world.steps {
    decreases @shoves.left()

    if due.paints_before != @paints.played { return }
    moves = @world.shove(due.shape.expanded(), due.direction, due.distance, due.strength)

    // The paints that were skipped no longer count toward its place.
    kept = Shove { ..due, paints_before: @paints.kept }
    if moves > 0 { @shoves.keep(kept) } else { @shoves.skip() }
  }
}
