// The bytes of a session's file, and which files are refused.

import crc
import ../classic { sand, stone, water }
import ../sandfall { Decay, Definition, Replay, Session, air }
import ../tests/charms { charm, curse, refusals }
import ../tests/generated { wrap }
import ../tests/pictures { picture_of, world_of }
import ./handmade { file_of, file_with, nudge, played_to_end }

// If this fails, the files that games have already saved would play differently. Either undo the
// change, or raise the version in files.stet.
test "the rules, the dice and the format are those of version 1" {
  var all = Materials.new()
  grit = all.add(Definition { name: "grit", state: :powder, density: 2, drag: 30, friction: 60 })
  brine = all.add(Definition { name: "brine", state: :fluid, density: 1, drag: 90, friction: 20 })
  mist = all.add(Definition { name: "mist", state: :fluid, density: -1, drag: 50, friction: 70 })
  all.add_reaction(Reaction { of: (grit, brine), into: (mist, brine), chance: 40 })
  all.add_decay(Decay { of: mist, into: brine, chance: 20 })
  var session = Session.new(World.new(all, 140, 40, 2027))
  _ = session.paint(:rectangle(100, 25, 40, 10), brine)
  for step in 0..60 {
    _ = session.paint(:circle(110 + step / 2, 4, 2), grit, replacing: air)
    session.step()
  }

  file = session.save()
  expect crc.crc32(0, session.world.cells()) == 3_321_673_380
  expect file.le32(file.size - 4) == 2_231_659_394
}

fn saved_edits(file: [u8]) -> Edits { read(file).edits }

// Shoves in every direction, with a paint among them.
fn pushing_match() -> Session {
  var session = Session.new(world_of("....../.#sw../.ooww."))
  _ = session.shove(:rectangle(1, 1, 1, 1), :right, 2, strength: 2)
  _ = session.paint(:circle(0, 0, 0), stone)
  _ = session.shove(:circle(0, 0, 0), :down, 255)
  session.step()
  _ = session.shove(:circle(3, 1, 1), :left, 1, strength: 255)
  _ = session.shove(:rectangle(0, 2, 1, 1), :up, 2)
  session
}

// If this fails, the sessions that games have saved with shoves would play differently.
test "shoves and their format are those of version 2" {
  session = pushing_match()
  file = session.save()
  expect saved_edits(file).shoves.size == 4 and file.le32(file.size - 4) == 2_643_599_207

  replay = played_to_end(file)
  expect picture_of(replay.world()) == "#...../..#s.w/.owo.w"
}

// Reactions are added at two steps, with a paint and a shove between them.
fn enchanted_match() -> Session {
  var session = Session.new(world_of("bbbb../wwww.#"))
  session.step()
  session.add_reaction(charm)
  for _ in 0..2 { session.step() }
  _ = session.paint(:circle(5, 0, 0), water)
  _ = session.shove(:rectangle(5, 1, 1, 1), :left, 2)
  session.add_reaction(Reaction { ..curse, chance: 200 })
  for _ in 0..6 { session.step() }
  session
}

// If this fails, the sessions that games have saved with added reactions would play differently.
test "added reactions and their format are those of version 3" {
  session = enchanted_match()
  file = session.save()
  expect saved_edits(file).paints.size == 1 and saved_edits(file).shoves.size == 1
  expect file.le32(file.size - 4) == 296_026_300

  replay = played_to_end(file)
  expect picture_of(replay.world()) == ".tfttt/oows.o"
    and picture_of(session.world) == ".tfttt/oows.o"
}

test "a saved world and a saved session aren't mistaken for each other" {
  session = Session.new(World.new(classic.materials(), 2, 2, 1))
  expect Replay.load(session.world.save()) fails :wrong_kind
  expect World.load(session.save()) fails :wrong_kind
}

// The same contents under another version, with a good checksum.
fn as_version(file: [u8], version: u8) -> List<u8> {
  wrap(:session, files.unwrap(:session, file), version)
}

test "a session's version has to fit its contents" {
  file = file_with([nudge(1, 0)])
  expect Replay.load(as_version(file, 1)) fails :damaged
  expect Replay.load(as_version(file, 0)) fails :other_version(0)
  expect Replay.load(as_version(file, 3)) fails :damaged
  expect Replay.load(as_version(file, 4)) fails :other_version(4)
  expect Replay.load(as_version(Session.new(world_of("#...")).save(), 2)) fails :damaged
}

test "a file whose list of shoves is empty loads, though no session would write it" {
  contents = concat([files.unwrap(:session, file_with()), bytes.encode(List<Shove>())])
  expect played_to_end(wrap(:session, contents, 2)).into_session().save() == file_with()
}

test "a file of an older version can't have added reactions" {
  file = as_version(file_with(additions: [Addition { step: 2, reaction: curse }]), each(1, 2))
  expect Replay.load(file) fails :damaged
}

test "a recording whose paints or steps are impossible is refused" {
  var world = World.new(classic.materials(), 2, 2, 1)
  world.step()
  good = Paint { step: 2, shape: :circle(0, 0, 1), material: sand, replacing: none }
  expect Replay.load(file_of(world, Edits { paints: [good] }, 3)).last_step == 3

  impossible: List<(List<Paint>, Size)> = [
    ([good, Paint { ..good, step: 1 }], 3),
    ([Paint { ..good, step: 0 }], 3),
    ([Paint { ..good, step: 4 }], 3),
    ([Paint { ..good, material: 15 }], 3),
    ([Paint { ..good, replacing: 15 }], 3),
    ([], 0),
    ([good], 1 << 56),
  ]

  for (paints, last_step) in impossible {
    expect Replay.load(file_of(world, Edits { paints }, last_step)) fails :damaged
  }
}

test "a file's shape is refused if it's larger than a game's could be" {
  var session = Session.new(world_of(".."))
  _ = session.paint(:circle(0, 0, 1 << 30), sand)
  contents = copy files.unwrap(:session, session.save())

  // Bytes has 23 + n before a number of n bytes. These are 2^30 + 1, 2^31 and 2^32 + 1.
  largest: List<u8> = [27, 0, 0, 0, 0x40]
  too_large: List<List<u8>> = [[27, 1, 0, 0, 0x40], [27, 0, 0, 0, 0x80], [28, 1, 0, 0, 0, 1]]
  for radius in too_large {
    expect Replay.load(wrap(:session, contents.replace(largest, radius))) fails :damaged
  }
}

test "a shove is refused unless its step fits its place among the paints" {
  (step, paints_before) = (each(0..7), each(0..4))
  file = file_with([nudge(step, paints_before)])
  if (paints_before, step) is (0, 1..=2) | (1, 2..=4) | (2, 4..=5) {
    replay = played_to_end(file)
    expect picture_of(replay.world()) == ".#.."
  } else {
    expect Replay.load(file) fails :damaged
  }
}

test "shoves that are out of order are refused" {
  expect Replay.load(file_with([nudge(3, 1), nudge(2, 1)])) fails :damaged
  expect Replay.load(file_with([nudge(2, 1), nudge(2, 0)])) fails :damaged
}

test "an added reaction is refused unless its step is one of the session's" {
  step = each(0..7)
  file = file_with(additions: [Addition { step, reaction: curse }])
  if 1 <= step <= 5 {
    replay = played_to_end(file)
    expect replay.world().materials.reactions.last() == curse
  } else {
    expect Replay.load(file) fails :damaged
  }
}

test "added reactions that are out of order are refused" {
  additions: List<Addition> = [
    Addition { step: 3, reaction: curse },
    Addition { step: 2, reaction: charm },
  ]

  expect Replay.load(file_with(additions: additions)) fails :damaged
  expect Replay.load(file_with(additions: additions.reversed())).last_step == 5
}

test "a file is refused as it's loaded if its world would refuse a reaction later on" {
  (reaction, _) = refusals[each(0..refusals.size)]
  file =
    file_with(additions: [Addition { step: 2, reaction: curse }, Addition { step: 5, reaction }])
  expect Replay.load(file) fails :damaged
}

// Paints of both shapes, at each of three steps.
fn painting_match() -> Session {
  var session = Session.new(World.new(classic.materials(), 3, 3, 9))
  for x in 0..3 {
    _ = session.paint(:circle(x, 1, 1), sand)
    _ = session.paint(:rectangle(-1, 0, 3, 1), water, replacing: air)
    session.step()
  }

  session
}

// The checksum would turn away nearly all random damage, so this damage goes inside it.
test "whatever a file holds, it's refused or it plays and saves again" (changes: List<(u16, u8)>) {
  // The shoves and the added reactions come last, so for those the damage is near the end.
  (painted, enchanted) = (painting_match().save(), enchanted_match().save())
  for (file, reach) in [
    (painted, files.unwrap(:session, painted).size),
    (pushing_match().save(), 100),
    (enchanted, bytes.encode(saved_edits(enchanted).additions).size),
  ] {
    var contents = copy files.unwrap(:session, file)
    for (from_end, byte) in changes.first_items(3) {
      contents[contents.size - 1 - from_end % reach] = byte
    }

    damaged = wrap(:session, contents, files.version_of(:session, file))
    var replay = Replay.load(damaged) catch :damaged { continue }

    // That finishes any of the three, unless the damage has made it longer.
    for _ in 0..9 { _ = replay.step() }
    again = played_to_end(replay.into_session().save())
    expect again.world().save() == replay.world().save()
  }
}
