// Runs a made-up world of about a million cells for a thousand steps, or replays a saved run.

import cli
import crc
import io
import ../sandfall { Replay, Session, World }
import ./picture
import ./scene

// Digs through a dune, floods a tunnel and sets some oil alight.
data Demo {
  seed: u64 = 1,      // decides the caves, the trees and every flicker
  out: cli.File?,     // a folder for pictures of the run, and its session.replay
  replay: cli.File?,  // play this saved session instead
}

Demo is cli.Cli {}

const steps = 1000
const steps_between_reports = 200

fn main() -> u8 {
  demo = cli.read<Demo>("demo") catch e { return cli.report(e) }
  folder = demo.out?.path()
  if folder is some(path) { io.make_folders(path) }
  if demo.replay is some(file) { replay(file.path(), folder) } else { play(demo.seed, folder) }
  0
}

fn play(seed: u64, folder: Path?) {
  var session = Session.new(scene.landscape(seed))
  var stepping = 0s
  for _ in 0..steps {
    scene.play(edit session)
    if is_report_due(session.world) { report(session.world, folder) }
    start = Clock.monotonic()
    session.step()
    stepping += Clock.monotonic() - start
  }

  report(session.world, folder)
  Log.line("{steps} steps of {scene.width} by {scene.height} cells took {stepping}")
  if folder is some(path) { io.save("{path}/session.replay", session.save()) }
}

fn replay(file: Path, folder: Path?) {
  // Whatever the file holds, no line of a report has a control character, such as a line break.
  claim never uses Stdout except [Console.print]
  claim before Console.print(line) {
    every c in line.chars { Int(c) >= 0x20 and not 0x7f <= Int(c) <= 0x9f }
  }

  var playing = Replay.load(io.read(file))
  report(playing.world(), folder)
  while playing.step() {
    world = playing.world()
    if is_report_due(world) or world.steps == playing.last_step { report(world, folder) }
  }
}

fn is_report_due(world: World) -> Bool { world.steps % steps_between_reports == 0 }

// Prints a checksum of the cells, how much is asleep and the totals.
fn report(world: World, folder: Path?) {
  var asleep = 0
  for y in 0..world.height() {
    for x in 0..world.width() { asleep += Int(world.is_asleep(x, y)) }
  }

  percent = 100 * asleep / (world.width() * world.height())
  print_line("step {world.steps}: checksum {crc.crc32(0, world.cells()).hex(8)}, {percent}% asleep")
  totals = world.totals()
  var parts = List<Text>()
  for material, definition in world.materials.definitions {
    if totals[material] > 0 { parts.push("{definition.name} {totals[material]}") }
  }

  print_line("  {parts.join(", ")}")
  if folder is some(path) {
    io.save("{path}/step-{world.steps.zero_pad(4)}.bmp", picture.bmp(world))
  }
}

// Shows each control character as a ?, since the names in a replay can hold anything.
fn print_line(line: Str) {
  var shown = ""
  for c in line.chars {
    shown.push_char(if c is '\u{0}'..='\u{1f}' | '\u{7f}'..='\u{9f}' { '?' } else { c })
  }

  Console.print(shown)
}
