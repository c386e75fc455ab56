// Times a game's recorded session. Its checksums go to standard output, and its times to the log.

import cli
import crc
import random
import ../sandfall { Material, Replay, Session, World, air }
import ./caves { Game }

// Plays, saves and replays a session in a world of 2048 by 1024 cells.
data Bench {
  rounds: Int = 1,       // how many sessions to play, each with its own seed
  census: Bool = false,  // also log how much is awake, which is slow
}

Bench is cli.Cli {}

const frames = 3600
const view_width = 1280
const view_height = 720

type Part = setup | paint | step | view | totals | save | load | replay

type Times { spent: [Duration; 8] = [0s; 8], last: MonotonicTime }

// Charges the time since the last call to a part.
fn Times.charge(edit self, part: Part) {
  now = Clock.monotonic()
  @spent[Int(part)] += now - @last
  @last = now
}

fn main() -> u8 {
  bench = cli.read<Bench>("bench") catch e { return cli.report(e) }
  var times = Times { last: Clock.monotonic() }
  for round in 1..=bench.rounds {
    file = play(u64(round), bench.census, edit times)
    var replay = Replay.load(file)
    while replay.step() {}
    times.charge(:replay)
    Console.print("replayed to {cell_checksum(replay.world()).hex(8)}")
  }

  parts = Part.all.map(part => "{part.name} {times.spent[Int(part)].ms()}")
  Log.line("ms: {parts.join(", ")}, all {times.spent.sum(time => time.ms())}")
  0
}

// Returns the saved session.
fn play(seed: u64, has_census: Bool, edit times: Times) -> List<u8> {
  game = Game.new()
  var session = Session.new(game.landscape(seed))
  var rng = random.new(seed)
  var row = List<Material>.filled(view_width, air)
  var seen: u64 = 0, counted: u64 = 0, saved: u32 = 0
  times.charge(:setup)
  for frame in 1..=frames {
    game.play(edit session, edit rng, frame)
    times.charge(:paint)
    for _ in 0..4 { session.step() }
    times.charge(:step)

    // The camera drifts over the whole world.
    (left, top) = (frame % (caves.width - view_width), frame / 3 % (caves.height - view_height))
    for y in 0..view_height {
      session.world.read_row(left, top + y, edit row)
      seen = seen *% 31 +% u64(row[y])
    }

    times.charge(:view)
    if frame % 10 == 0 {
      for total in session.world.totals() { counted = counted *% 31 +% u64(total) }
      times.charge(:totals)
    }

    if frame % 300 == 0 {
      file = session.world.save()
      times.charge(:save)
      loaded = World.load(file)
      times.charge(:load)
      saved = saved *% 31 +% checksum(file) +% u32(loaded.get(frame / 2, 400))
      if has_census {
        Log.line("frame {frame}: {percent_awake(session.world)}% awake")
      }
    }
  }

  file = session.save()
  times.charge(:save)
  Console.print("seen {seen.hex(16)}, counted {counted.hex(16)}, saved {saved.hex(8)}")
  Console.print("played to {cell_checksum(session.world).hex(8)}")
  Console.print("{file.size} bytes, ending in {checksum(file).hex(8)}")
  file
}

fn percent_awake(world: World) -> Int {
  var awake = 0
  for y in 0..world.height() {
    for x in 0..world.width() { awake += Int(not world.is_asleep(x, y)) }
  }

  100 * awake / (world.width() * world.height())
}

// A file ends with the checksum of all that it holds.
fn checksum(file: [u8]) -> u32 { file.load_le32(file.size - 4) }

fn cell_checksum(world: World) -> u32 {
  var row = List<Material>.filled(world.width(), air), sum: u32 = 0
  for y in 0..world.height() {
    world.read_row(0, y, edit row)
    sum = crc.crc32(sum, row)
  }

  sum
}
