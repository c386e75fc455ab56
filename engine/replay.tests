// What a replay shows, and what a game gets when it takes over.

import sim
import ../classic { fire, oil, sand, stone, water }
import ../tests/charms { curse }
import ../tests/generated { any_edit, any_materials, any_noisy_world, any_reaction, any_shove }
import ../tests/made_up
import ../tests/pictures { picture_of, world_of }
import ../tests/running { run }
import ./handmade { file_of, file_with, nudge, played_to_end }
import ./materials { air }
import ./shapes { Shape }

// A frame is the saved world after one step's edits, so it has the reactions as well as the cells.
type Frame = List<u8>

// Takes a step, and keeps the frame that the session leaves behind.
fn step_and_keep(edit session: Session, edit frames: List<Frame>) {
  frames.push(session.world.save())
  session.step()
}

// The session's replay shows these frames, ends with its world as it is now, and saves the same.
fn expect_replay_shows(session: Session, frames: [Frame]) {
  var replay = Replay.load(session.save())
  for frame in frames { expect replay.world().save() == frame and replay.step() }
  expect replay.world().save() == session.world.save() and not replay.step()
  expect replay.into_session().save() == session.save()
}

type EditKind = paint | shove | reaction

// Makes a few edits of these kinds, in any order.
fn edit_at_random(edit session: Session, kinds: [EditKind]) {
  for _ in 0..Sim.below(4 * kinds.size) {
    match sim.one_of(kinds) {
      :paint => {
        (shape, material, replacing) = any_edit(session.world)
        _ = session.paint(shape, material, replacing)
      }
      :shove => {
        (shape, direction, distance, strength) = any_shove(session.world)
        _ = session.shove(shape, direction, distance, strength)
      }
      :reaction => session.add_reaction(any_reaction(session.world)) catch _ {}
    }
  }
}

// Each round plays at random, checks the replay, and then takes over anywhere in it.
fn expect_random_play_replays(take world: World, kinds: [EditKind], rounds: Int, most_steps: Int) {
  run(edit world, Sim.below(4))
  var session = Session.new(world), frames = List<Frame>()
  for _ in 0..rounds {
    edit_at_random(edit session, kinds)
    for _ in 0..Sim.below(most_steps + 1) {
      step_and_keep(edit session, edit frames)
      edit_at_random(edit session, kinds)
    }

    expect_replay_shows(session, frames)
    var replay = Replay.load(session.save())
    frames.truncate(Sim.below(frames.size + 1))
    for _ in frames { _ = replay.step() }
    session = replay.into_session()
  }
}

test "a replay of paints shows the same world at every step" (seed: u64) {
  world = any_noisy_world(any_materials(), seed)
  expect_random_play_replays(world, [:paint], rounds: 1, most_steps: 11)
}

// These worlds are small, so that the edits get in each other's way.
test "a replay of shoves and added reactions shows the same world at every step" (seed: u64) {
  (width, height) = (sim.one_of([3, 9, 66]), sim.one_of([3, 9]))
  world = made_up.noisy_world(any_materials(), width, height, seed)
  expect_random_play_replays(world, [:paint, :shove], rounds: 3, most_steps: 3)
  expect_random_play_replays(world, EditKind.all, rounds: 3, most_steps: 3)
}

// A shape is recorded as a CompactShape, which has to hold a Shape of any size.
test "a replay keeps shapes of any size" {
  far = each(23, 24, 1 << 8, 1 << 16, 1 << 24, (1 << 30) - 3)
  var session = Session.new(World.new(classic.materials(), 4, 4, u64.max_value()))
  expect session.paint(:rectangle(-far, -far, far + 2, far + 1), sand) == 2
  expect session.paint(:circle(far + 2, 2, far), water) == 5
  expect session.paint(:circle(0, far + 3, far), oil) == 1
  expect Replay.load(session.save()).world().cells() == session.world.cells()
}

fn oil_fire(seed: u64) -> Session {
  var session = Session.new(World.new(classic.materials(), 140, 40, seed))
  for step in 0..60 {
    if step == 0 { _ = session.paint(:rectangle(100, 30, 40, 10), oil) }
    if step == 5 { _ = session.paint(:circle(120, 33, 3), fire) }
    if step == 20 { _ = session.paint(:circle(125, 8, 8), water, replacing: air) }
    if step == 21 { _ = session.paint(:circle(110, 5, 4), sand) }
    session.step()
  }

  session
}

test "another seed flickers differently" {
  expect oil_fire(1).world.cells() != oil_fire(2).world.cells()
}

test "a crate crosses a pool without losing any water, and replays the same" {
  var session = Session.new(World.new(classic.materials(), 120, 40, 1))
  _ = session.paint(:rectangle(0, 20, 120, 20), water)
  _ = session.paint(:rectangle(0, 28, 6, 12), stone)
  var frames = List<Frame>()
  for left in 0..114 {
    expect session.shove(:rectangle(left, 28, 6, 12), :right, 1) == 1
    for _ in 0..4 { step_and_keep(edit session, edit frames) }
  }

  crate: Shape = :rectangle(114, 28, 6, 12)
  expect session.shove(crate, :right, 1) == 0
  expect session.world.totals()[water] == 2328 and session.world.totals_in(crate)[stone] == 72
  expect_replay_shows(session, frames)

  // An engine from before shoves refuses every version but 1.
  expect session.save()[4] == 2
}

test "a curse that falls on an empty session wears away what's painted later, and replays so" {
  var session = Session.new(world_of(".../.../..."))
  var frames = List<Frame>()
  for step in 0..30 {
    if step == 10 {
      session.add_reaction(curse)
      _ = session.paint(:rectangle(0, 2, 3, 1), stone)
      _ = session.paint(:rectangle(0, 0, 3, 1), water)
    }

    step_and_keep(edit session, edit frames)
  }

  expect picture_of(session.world) == ".../www/sss" and session.world.steps == 30
  expect_replay_shows(session, frames)
}

test "a replay has a curse from before the first step as soon as it's loaded" {
  var session = Session.new(world_of("w#"))
  session.add_reaction(curse)
  file = session.save()
  replay = Replay.load(file)
  expect file[4] == 3 and replay.world().materials.reactions.size == 5

  var taken = replay.into_session()
  expect taken.save() == file
  taken.step()
  expect picture_of(taken.world) == "ws"
}

test "a game can take over partway through a replay, and save the result" {
  var replay = Replay.load(oil_fire(1).save())
  for _ in 0..10 { _ = replay.step() }
  var session = replay.into_session()
  _ = session.paint(:circle(10, 10, 3), sand)
  for _ in 0..20 { session.step() }
  expect session.world.totals()[water] == 0

  again = played_to_end(session.save())
  expect again.world().steps == 30 and again.world().cells() == session.world.cells()
}

test "shoves and paints of one step replay in order, also after a game takes over" {
  var session = Session.new(world_of("#..."))
  _ = session.shove(:rectangle(0, 0, 1, 1), :right, 1)
  _ = session.paint(:rectangle(0, 0, 1, 1), water)
  _ = session.shove(:rectangle(1, 0, 1, 1), :left, 1)
  replay = Replay.load(session.save())
  expect picture_of(session.world) == "#w.." and picture_of(replay.world()) == "#w.."

  var taken = replay.into_session()
  expect taken.shove(:rectangle(0, 0, 1, 1), :right, 3, strength: 1) == 3
  expect picture_of(Replay.load(taken.save()).world()) == "..w#"
}

test "taking over before the first shove saves a file of version 1" {
  var session = Session.new(world_of("#..."))
  _ = session.paint(:rectangle(3, 0, 1, 1), stone)
  file = session.save()
  session.step()
  expect session.shove(:rectangle(0, 0, 1, 1), :right, 1) == 1
  expect file[4] == 1 and Replay.load(session.save()).into_session().save() == file
}

test "a replay has no curse until it falls, and taking over before then leaves it out" {
  var session = Session.new(world_of("w#"))
  for _ in 0..9 { session.step() }
  uncursed = session.save()
  session.step()
  session.add_reaction(curse)

  // An engine from before added reactions refuses every version but 1 and 2.
  expect uncursed[4] == 1 and session.save()[4] == 3

  var replay = Replay.load(session.save())
  for _ in 0..9 { _ = replay.step() }
  expect picture_of(replay.world()) == "w#" and replay.world().materials.reactions.size == 4
  expect replay.into_session().save() == uncursed

  expect replay.step() and replay.world().materials.reactions.last() == curse
  var taken = replay.into_session()
  expect taken.add_reaction(curse) fails :already_reacts
  expect taken.save() == session.save()
}

test "taking over at any step saves just what the session would have saved then" {
  var session = Session.new(world_of("#..."))
  var saved: List<List<u8>> = [session.save()]
  for step in 1..=6 {
    session.step()
    if step == 1 { _ = session.paint(:rectangle(3, 0, 1, 1), water) }
    if step == 2 { _ = session.shove(:rectangle(0, 0, 1, 1), :right, 1) }
    if step == 3 { session.add_reaction(curse) }
    saved.push(session.save())
  }

  expect saved.map(file => file[4]) == [1, 1, 2, 3, 3, 3, 3]
  var replay = Replay.load(session.save())
  for step, picture in ["#...", "#..w", ".#.w", ".#w.", ".#w.", ".#.w", ".#.w"] {
    expect picture_of(replay.world()) == picture
    expect replay.into_session().save() == saved[step]
    expect replay.step() == (step < 6)
  }
}

test "taking over from a replay leaves out the paints that changed nothing" {
  world = World.new(classic.materials(), 2, 2, 1)
  pour = Paint { step: 0, shape: :rectangle(0, 1, 1, 1), material: sand, replacing: none }
  flood = Paint { ..pour, material: water }
  paints: List<Paint> = [pour, pour, flood, Paint { ..pour, step: 1 }]
  expect Replay.load(file_of(world, Edits { paints }, 1)).into_session().save()
    == file_of(world, Edits { paints: [pour, flood] }, 0)
}

test "taking over keeps a shove's place when a paint or a shove before it did nothing" {
  // The first paint fills a cell that the stone has just been shoved to.
  replay = played_to_end(file_with([
    nudge(1, 0, x: -1),
    Shove { ..nudge(1, 0), distance: 3 },
    Shove { ..nudge(4, 1, x: 3), direction: :left },
  ]))

  session = replay.into_session()
  kept = recording.read(session.save()).edits
  expect picture_of(session.world) == "..#." and kept.paints.is_empty()
  expect kept.shoves.map(shove => shove.paints_before) == [0, 0]

  again = played_to_end(session.save())
  expect picture_of(again.world()) == "..#."
}
