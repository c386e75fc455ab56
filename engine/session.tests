import crc
import sim
import ../classic { fire, oil, sand, stone, water }
import ../tests/charms { charm, curse, refusals }
import ../tests/generated {
  any_edit, any_materials, any_noisy_world, any_reaction, any_shove, wrap,
}
import ../tests/made_up
import ../tests/pictures { picture_of, world_of }
import ../tests/running { run }
import ./materials { Decay, Definition, Materials, Reaction, air }

// A frame is the saved world after one step's edits, so it has the reactions as well as the cells.
type Frame = List<u8>

// Takes a step, and keeps the frame that the session leaves behind.
fn step_and_keep(edit session: Session, edit frames: List<Frame>) {
  frames.push(session.world.save())
  session.step()
}

// The session's replay shows these frames, ends with its world as it is now, and saves the same.
fn expect_replay_shows(session: Session, frames: [Frame]) {
  var replay = Replay.load(session.save())
  for frame in frames { expect replay.world().save() == frame and replay.step() }
  expect replay.world().save() == session.world.save() and not replay.step()
  expect replay.into_session().save() == session.save()
}

type EditKind = paint | shove | reaction

// Makes a few edits of these kinds, in any order.
fn edit_at_random(edit session: Session, kinds: [EditKind]) {
  for _ in 0..Sim.below(4 * kinds.size) {
    match sim.one_of(kinds) {
      :paint => {
        (shape, material, replacing) = any_edit(session.world)
        _ = session.paint(shape, material, replacing)
      }
      :shove => {
        (shape, direction, distance, strength) = any_shove(session.world)
        _ = session.shove(shape, direction, distance, strength)
      }
      :reaction => session.add_reaction(any_reaction(session.world)) catch _ {}
    }
  }
}

// Plays at random and checks the replay, and then takes over anywhere in it and does so again.
fn expect_random_play_replays(take world: World, kinds: [EditKind], most_steps: Int) {
  run(edit world, Sim.below(4))
  var session = Session.new(world), frames = List<Frame>()
  for _ in 0..3 {
    edit_at_random(edit session, kinds)
    for _ in 0..Sim.below(most_steps + 1) {
      step_and_keep(edit session, edit frames)
      edit_at_random(edit session, kinds)
    }

    expect_replay_shows(session, frames)
    var replay = Replay.load(session.save())
    frames.truncate(Sim.below(frames.size + 1))
    for _ in frames { _ = replay.step() }
    session = replay.into_session()
  }
}

test "a replay of paints shows the same world at every step" (seed: u64) {
  expect_random_play_replays(any_noisy_world(any_materials(), seed), [:paint], 11)
}

// These worlds are small, so that the edits get in each other's way.
test "a replay of shoves and added reactions shows the same world at every step" (seed: u64) {
  (width, height) = (sim.one_of([3, 9, 66]), sim.one_of([3, 9]))
  world = made_up.noisy_world(any_materials(), width, height, seed)
  expect_random_play_replays(world, [:paint, :shove], 3)
  expect_random_play_replays(world, EditKind.all, 3)
}

// A shape is recorded as a CompactShape, which has to hold a Shape of any size.
test "a replay keeps shapes of any size" {
  far = each(23, 24, 1 << 8, 1 << 16, 1 << 24, (1 << 30) - 3)
  var session = Session.new(World.new(classic.materials(), 4, 4, u64.max_value()))
  expect session.paint(:rectangle(-far, -far, far + 2, far + 1), sand) == 2
  expect session.paint(:circle(far + 2, 2, far), water) == 5
  expect session.paint(:circle(0, far + 3, far), oil) == 1
  expect Replay.load(session.save()).world().cells() == session.world.cells()
}

fn oil_fire(seed: u64) -> Session {
  var session = Session.new(World.new(classic.materials(), 140, 40, seed))
  for step in 0..60 {
    if step == 0 { _ = session.paint(:rectangle(100, 30, 40, 10), oil) }
    if step == 5 { _ = session.paint(:circle(120, 33, 3), fire) }
    if step == 20 { _ = session.paint(:circle(125, 8, 8), water, replacing: air) }
    if step == 21 { _ = session.paint(:circle(110, 5, 4), sand) }
    session.step()
  }

  session
}

fn Replay.finish(edit self) {
  while @step() {}
}

// If this fails, the files that games have already saved would play differently. Either undo the
// change, or raise the version in files.stet.
test "the rules, the dice and the format are those of version 1" {
  var all = Materials.new()
  grit = all.add(Definition { name: "grit", state: :powder, density: 2, drag: 30, friction: 60 })
  brine = all.add(Definition { name: "brine", state: :fluid, density: 1, drag: 90, friction: 20 })
  mist = all.add(Definition { name: "mist", state: :fluid, density: -1, drag: 50, friction: 70 })
  all.add_reaction(Reaction { of: (grit, brine), into: (mist, brine), chance: 40 })
  all.add_decay(Decay { of: mist, into: brine, chance: 20 })
  var session = Session.new(World.new(all, 140, 40, 2027))
  _ = session.paint(:rectangle(100, 25, 40, 10), brine)
  for step in 0..60 {
    _ = session.paint(:circle(110 + step / 2, 4, 2), grit, replacing: air)
    session.step()
  }

  file = session.save()
  expect crc.crc32(0, session.world.cells()) == 3_321_673_380
  expect file.le32(file.size - 4) == 2_231_659_394
}

test "another seed flickers differently" {
  expect oil_fire(1).world.cells() != oil_fire(2).world.cells()
}

test "a game can take over partway through a replay, and save the result" {
  var replay = Replay.load(oil_fire(1).save())
  for _ in 0..10 { _ = replay.step() }
  var session = replay.into_session()
  _ = session.paint(:circle(10, 10, 3), sand)
  for _ in 0..20 { session.step() }
  expect session.world.totals()[water] == 0

  var again = Replay.load(session.save())
  again.finish()
  expect again.world().steps == 30 and again.world().cells() == session.world.cells()
}

test "a saved world and a saved session aren't mistaken for each other" {
  session = Session.new(World.new(classic.materials(), 2, 2, 1))
  expect Replay.load(session.world.save()) fails :wrong_kind
  expect World.load(session.save()) fails :wrong_kind
}

test "a recording whose paints are impossible is refused" {
  var world = World.new(classic.materials(), 2, 2, 1)
  world.step()
  good = Paint { step: 2, shape: :circle(0, 0, 1), material: sand, replacing: none }
  cells = world.packed_cells()
  recording = Recording { start: world.snapshot(cells), paints: [good], last_step: 3 }
  expect Replay.load(wrap(:session, bytes.encode(recording))).last_step == 3
  for bad in [
    Recording { ..recording, paints: [good, Paint { ..good, step: 1 }] },
    Recording { ..recording, paints: [Paint { ..good, step: 0 }] },
    Recording { ..recording, paints: [Paint { ..good, step: 4 }] },
    Recording { ..recording, paints: [Paint { ..good, material: 15 }] },
    Recording { ..recording, paints: [Paint { ..good, replacing: 15 }] },
    Recording { ..recording, paints: [], last_step: 0 },
    Recording { ..recording, last_step: 1 << 56 },
  ] {
    expect Replay.load(wrap(:session, bytes.encode(bad))) fails :damaged
  }
}

test "a file's shape is refused if it's larger than a game's could be" {
  var session = Session.new(world_of(".."))
  _ = session.paint(:circle(0, 0, 1 << 30), sand)
  contents = copy files.unwrap(:session, session.save())

  // Bytes has 23 + n before a number of n bytes. These are 2^30 + 1, 2^31 and 2^32 + 1.
  largest: List<u8> = [27, 0, 0, 0, 0x40]
  too_large: List<List<u8>> = [[27, 1, 0, 0, 0x40], [27, 0, 0, 0, 0x80], [28, 1, 0, 0, 0, 1]]
  for radius in too_large {
    expect Replay.load(wrap(:session, contents.replace(largest, radius))) fails :damaged
  }
}

test "taking over from a replay leaves out the paints that changed nothing" {
  world = World.new(classic.materials(), 2, 2, 1)
  cells = world.packed_cells()
  pour = Paint { step: 0, shape: :rectangle(0, 1, 1, 1), material: sand, replacing: none }
  flood = Paint { ..pour, material: water }
  paints: List<Paint> = [pour, pour, flood, Paint { ..pour, step: 1 }]
  recording = Recording { start: world.snapshot(cells), paints, last_step: 1 }
  expect Replay.load(wrap(:session, bytes.encode(recording))).into_session().save()
    == wrap(:session, bytes.encode(Recording { ..recording, paints: [pour, flood], last_step: 0 }))
}

test "a blocked shove leaves a session settled and saves the same, and a real one drops a grain" {
  var session = Session.new(World.new(classic.materials(), 40, 20, 1))
  shelf: Shape = :rectangle(0, 10, 10, 1)
  _ = session.paint(shelf, stone)
  _ = session.paint(:rectangle(5, 9, 1, 1), sand)
  for _ in 0..10 { session.step() }
  expect session.world.is_settled()

  file = session.save()
  expect session.shove(shelf, :up, 1) == 0
  expect session.world.is_settled() and session.save() == file

  expect session.shove(shelf, :right, 20) == 20 and session.world.get(5, 9) == sand
  for _ in 0..100 { session.step() }
  expect session.world.get(5, 19) == sand and session.world.is_settled()
}

test "a crate crosses a pool without losing any water, and replays the same" {
  var session = Session.new(World.new(classic.materials(), 120, 40, 1))
  _ = session.paint(:rectangle(0, 20, 120, 20), water)
  _ = session.paint(:rectangle(0, 28, 6, 12), stone)
  var frames = List<Frame>()
  for left in 0..114 {
    expect session.shove(:rectangle(left, 28, 6, 12), :right, 1) == 1
    for _ in 0..4 { step_and_keep(edit session, edit frames) }
  }

  crate: Shape = :rectangle(114, 28, 6, 12)
  expect session.shove(crate, :right, 1) == 0
  expect session.world.totals()[water] == 2328 and session.world.totals_in(crate)[stone] == 72
  expect_replay_shows(session, frames)

  // An engine from before shoves refuses every version but 1.
  expect session.save()[4] == 2
}

test "shoves and paints of one step replay in order, also after a game takes over" {
  var session = Session.new(world_of("#..."))
  _ = session.shove(:rectangle(0, 0, 1, 1), :right, 1)
  _ = session.paint(:rectangle(0, 0, 1, 1), water)
  _ = session.shove(:rectangle(1, 0, 1, 1), :left, 1)
  replay = Replay.load(session.save())
  expect picture_of(session.world) == "#w.." and picture_of(replay.world()) == "#w.."

  var taken = replay.into_session()
  expect taken.shove(:rectangle(0, 0, 1, 1), :right, 3, strength: 1) == 3
  expect picture_of(Replay.load(taken.save()).world()) == "..w#"
}

test "taking over before the first shove saves a file of version 1" {
  var session = Session.new(world_of("#..."))
  _ = session.paint(:rectangle(3, 0, 1, 1), stone)
  file = session.save()
  session.step()
  expect session.shove(:rectangle(0, 0, 1, 1), :right, 1) == 1
  expect file[4] == 1 and Replay.load(session.save()).into_session().save() == file
}

// A world of `#...` runs from step 1 to step 5, and has its last cell painted at steps 2 and 4.
fn file_with(shoves: List<Shove>, version: u8 = 2) -> List<u8> {
  var world = world_of("#...")
  world.step()
  cells = world.packed_cells()
  block = Paint { step: 2, shape: :rectangle(3, 0, 1, 1), material: stone, replacing: none }
  paints: List<Paint> = [block, Paint { ..block, step: 4, material: air }]
  recording = Recording { start: world.snapshot(cells), paints, last_step: 5 }
  wrap(:session, bytes.encode(recording) + bytes.encode(shoves), version)
}

// A shove of the cell at x, by one to the right.
fn nudge(step: Size, paints_before: Size, x: Int = 0) -> Shove {
  shape = Shape.rectangle(x, 0, 1, 1).compact()
  Shove { step, paints_before, shape, direction: :right, distance: 1, strength: 0 }
}

test "a shove is refused unless its step fits its place among the paints" {
  (step, paints_before) = (each(0..7), each(0..4))
  file = file_with([nudge(step, paints_before)])
  if (paints_before, step) is (0, 1..=2) | (1, 2..=4) | (2, 4..=5) {
    var replay = Replay.load(file)
    replay.finish()
    expect picture_of(replay.world()) == ".#.."
  } else {
    expect Replay.load(file) fails :damaged
  }
}

test "shoves that are out of order are refused" {
  expect Replay.load(file_with([nudge(3, 1), nudge(2, 1)])) fails :damaged
  expect Replay.load(file_with([nudge(2, 1), nudge(2, 0)])) fails :damaged
}

test "a session's version has to fit its contents" {
  expect Replay.load(file_with([nudge(1, 0)], version: 1)) fails :damaged
  expect Replay.load(file_with([nudge(1, 0)], version: 0)) fails :other_version(0)
  expect Replay.load(file_with([nudge(1, 0)], version: 3)) fails :damaged
  expect Replay.load(file_with([nudge(1, 0)], version: 4)) fails :other_version(4)
  plain = Session.new(world_of("#...")).save()
  expect Replay.load(wrap(:session, files.unwrap(:session, plain), 2)) fails :damaged
}

test "taking over keeps a shove's place when a paint or a shove before it did nothing" {
  // The first paint fills a cell that the stone has just been shoved to.
  var replay = Replay.load(file_with([
    nudge(1, 0, x: -1),
    Shove { ..nudge(1, 0), distance: 3 },
    Shove { ..nudge(4, 1, x: 3), direction: :left },
  ]))

  replay.finish()
  session = replay.into_session()
  expect picture_of(session.world) == "..#." and session.paints.is_empty()
  expect session.shoves.map(shove => shove.paints_before) == [0, 0]

  var again = Replay.load(session.save())
  again.finish()
  expect picture_of(again.world()) == "..#."
}

// Shoves in every direction, with a paint among them.
fn pushing_match() -> Session {
  var session = Session.new(world_of("....../.#sw../.ooww."))
  _ = session.shove(:rectangle(1, 1, 1, 1), :right, 2, strength: 2)
  _ = session.paint(:circle(0, 0, 0), stone)
  _ = session.shove(:circle(0, 0, 0), :down, 255)
  session.step()
  _ = session.shove(:circle(3, 1, 1), :left, 1, strength: 255)
  _ = session.shove(:rectangle(0, 2, 1, 1), :up, 2)
  session
}

// If this fails, the sessions that games have saved with shoves would play differently.
test "shoves and their format are those of version 2" {
  session = pushing_match()
  file = session.save()
  expect session.shoves.size == 4 and file.le32(file.size - 4) == 2_643_599_207

  var replay = Replay.load(file)
  replay.finish()
  expect picture_of(replay.world()) == "#...../..#s.w/.owo.w"
}

test "a curse that falls on an empty session wears away what's painted later, and replays so" {
  var session = Session.new(world_of(".../.../..."))
  var frames = List<Frame>()
  for step in 0..30 {
    if step == 10 {
      session.add_reaction(curse)
      _ = session.paint(:rectangle(0, 2, 3, 1), stone)
      _ = session.paint(:rectangle(0, 0, 3, 1), water)
    }

    step_and_keep(edit session, edit frames)
  }

  expect picture_of(session.world) == ".../www/sss" and session.world.steps == 30
  expect_replay_shows(session, frames)
}

test "a reaction that a session refuses isn't recorded" {
  at = each(0..refusals.size)
  (reaction, error) = refusals[at]
  var session = Session.new(world_of("w#"))
  if at == refusals.size - 1 { session.add_reaction(curse) }
  file = session.save()
  expect session.add_reaction(reaction) fails error
  expect session.save() == file
}

test "a replay has no curse until it falls, and taking over before then leaves it out" {
  var session = Session.new(world_of("w#"))
  for _ in 0..9 { session.step() }
  uncursed = session.save()
  session.step()
  session.add_reaction(curse)

  // An engine from before added reactions refuses every version but 1 and 2.
  expect uncursed[4] == 1 and session.save()[4] == 3

  var replay = Replay.load(session.save())
  for _ in 0..9 { _ = replay.step() }
  expect picture_of(replay.world()) == "w#" and replay.world().materials.reactions.size == 4
  expect replay.into_session().save() == uncursed

  expect replay.step() and replay.world().materials.reactions.last() == curse
  var taken = replay.into_session()
  expect taken.add_reaction(curse) fails :already_reacts
  expect taken.save() == session.save()
}

test "a session that starts from a charmed world is saved as if that was made with the charm" {
  var charmed = world_of("w#")
  charmed.add_reaction(charm)
  born_charmed = World.from_cells(charmed.materials, 2, 1, 1, charmed.cells())
  file = Session.new(charmed).save()
  expect file[4] == 1 and file == Session.new(born_charmed).save()
}

// The world of file_with, which has no shoves here.
fn file_adding(additions: List<Addition>, version: u8 = 3) -> List<u8> {
  wrap(:session, concat([files.unwrap(:session, file_with([])), bytes.encode(additions)]), version)
}

test "an added reaction is refused unless its step is one of the session's" {
  step = each(0..7)
  file = file_adding([Addition { step, reaction: curse }])
  if 1 <= step <= 5 {
    var replay = Replay.load(file)
    replay.finish()
    expect replay.world().materials.reactions.last() == curse
  } else {
    expect Replay.load(file) fails :damaged
  }
}

test "added reactions that are out of order are refused" {
  additions: List<Addition> = [
    Addition { step: 3, reaction: curse },
    Addition { step: 2, reaction: charm },
  ]

  expect Replay.load(file_adding(additions)) fails :damaged
  expect Replay.load(file_adding(additions.reversed())).last_step == 5
}

test "a file is refused as it's loaded if its world would refuse a reaction later on" {
  (reaction, _) = refusals[each(0..refusals.size)]
  file = file_adding([Addition { step: 2, reaction: curse }, Addition { step: 5, reaction }])
  expect Replay.load(file) fails :damaged
}

test "a file of an older version can't have added reactions" {
  file = file_adding([Addition { step: 2, reaction: curse }], version: each(1, 2))
  expect Replay.load(file) fails :damaged
}

// Reactions are added at two steps, with a paint and a shove between them.
fn enchanted_match() -> Session {
  var session = Session.new(world_of("bbbb../wwww.#"))
  session.step()
  session.add_reaction(charm)
  for _ in 0..2 { session.step() }
  _ = session.paint(:circle(5, 0, 0), water)
  _ = session.shove(:rectangle(5, 1, 1, 1), :left, 2)
  session.add_reaction(Reaction { ..curse, chance: 200 })
  for _ in 0..6 { session.step() }
  session
}

// If this fails, the sessions that games have saved with added reactions would play differently.
test "added reactions and their format are those of version 3" {
  session = enchanted_match()
  file = session.save()
  expect session.paints.size == 1 and session.shoves.size == 1
  expect file.le32(file.size - 4) == 296_026_300

  var replay = Replay.load(file)
  replay.finish()
  expect picture_of(replay.world()) == ".tfttt/oows.o"
    and picture_of(session.world) == ".tfttt/oows.o"
}

// Paints of both shapes, at each of three steps.
fn painting_match() -> Session {
  var session = Session.new(World.new(classic.materials(), 3, 3, 9))
  for x in 0..3 {
    _ = session.paint(:circle(x, 1, 1), sand)
    _ = session.paint(:rectangle(-1, 0, 3, 1), water, replacing: air)
    session.step()
  }

  session
}

// The checksum would turn away nearly all random damage, so this damage goes inside it.
test "whatever a file holds, it's refused or it plays and saves again" (changes: List<(u16, u8)>) {
  // The shoves and the added reactions come last, so for those it's aimed at the last few bytes.
  (painted, pushed, enchanted) = (painting_match(), pushing_match(), enchanted_match())
  for (file, reach) in [
    (painted.save(), files.unwrap(:session, painted.save()).size),
    (pushed.save(), 100),
    (enchanted.save(), bytes.encode(enchanted.additions).size),
  ] {
    var contents = copy files.unwrap(:session, file)
    for (from_end, byte) in changes.first_items(3) {
      contents[contents.size - 1 - from_end % reach] = byte
    }

    damaged = wrap(:session, contents, files.version_of(:session, file))
    var replay = Replay.load(damaged) catch :damaged { continue }

    // That finishes any of the three, unless the damage has made it longer.
    for _ in 0..9 { _ = replay.step() }
    var again = Replay.load(replay.into_session().save())
    again.finish()
    expect again.world().save() == replay.world().save()
  }
}

test "a shove that only carries air through air is recorded, and kept by a game that takes over" {
  var session = Session.new(world_of("...."))
  expect session.shove(:rectangle(0, 0, 1, 1), :right, 9) == 3
  expect picture_of(session.world) == "...."
  file = session.save()
  expect file[4] == 2 and Replay.load(file).into_session().save() == file
}

test "a replay has a curse from before the first step as soon as it's loaded" {
  var session = Session.new(world_of("w#"))
  session.add_reaction(curse)
  file = session.save()
  replay = Replay.load(file)
  expect file[4] == 3 and replay.world().materials.reactions.size == 5

  var taken = replay.into_session()
  expect taken.save() == file
  taken.step()
  expect picture_of(taken.world) == "ws"
}

test "taking over at any step saves just what the session would have saved then" {
  var session = Session.new(world_of("#..."))
  var saved: List<List<u8>> = [session.save()]
  for step in 1..=6 {
    session.step()
    if step == 1 { _ = session.paint(:rectangle(3, 0, 1, 1), water) }
    if step == 2 { _ = session.shove(:rectangle(0, 0, 1, 1), :right, 1) }
    if step == 3 { session.add_reaction(curse) }
    saved.push(session.save())
  }

  expect saved.map(file => file[4]) == [1, 1, 2, 3, 3, 3, 3]
  var replay = Replay.load(session.save())
  for step, picture in ["#...", "#..w", ".#.w", ".#w.", ".#w.", ".#.w", ".#.w"] {
    expect picture_of(replay.world()) == picture
    expect replay.into_session().save() == saved[step]
    expect replay.step() == (step < 6)
  }
}
