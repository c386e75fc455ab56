import server/scenarios { read_file_bytes, run_command }
import ../classic { sand }
import ../sandfall { Definition, Materials }

test "a replay that's between two reports still shows how it starts and ends" with scenarios {
  var world = World.new(classic.materials(), 4, 4, 1)
  for _ in 0..10 { world.step() }
  var session = Session.new(world)
  _ = session.paint(:circle(1, 1, 1), sand)
  for _ in 0..150 { session.step() }
  scenarios.run(main, autostart: false, files: [("game.replay", session.save())], () => {
    printed = run_command("--replay game.replay").stdout
    expect printed.starts_with("step 10: ") and printed.contains("step 160: ")
  })
}

test "any replay shows its first world, each 200th and its last, once each" with scenarios {
  first = each(0, 1, 199, 200)
  last = first + each(0, 1, 200, 401)
  var world = World.new(classic.materials(), 4, 4, 1)
  for _ in 0..first { world.step() }
  var session = Session.new(world)
  var shown = List<World>()
  for step in first..=last {
    if step > first { session.step() }
    _ = session.paint(:circle(step % 4, 0, 1), u8(step % 7))
    if step == first or step == last or step % 200 == 0 { shown.push(copy session.world) }
  }

  scenarios.run(main, autostart: false, files: [("game.replay", session.save())], () => {
    printed = run_command("--replay game.replay --out run").stdout
    reports = printed.lines().filter(line => line.starts_with("step "))
    expect reports.size == shown.size
    for at, frame in shown {
      checksum = crc.crc32(0, frame.cells())
      expect reports[at].starts_with("step {frame.steps}: checksum {checksum.hex(8)}")
      expect read_file_bytes("run/step-{frame.steps.zero_pad(4)}.bmp") == picture.bmp(frame)
    }
  })
}

// A session with no steps, of a cell of air and then a cell of a solid for each name.
fn session_naming(names: [Text]) -> List<u8> {
  var materials = Materials.new(), cells = List.filled(1, sandfall.air)
  for name in names {
    cells.push(materials.add(Definition { name, state: :solid }))
  }

  Session.new(World.from_cells(materials, cells.size, 1, 1, cells)).save()
}

test "a control character in a name is shown as ?, though a game reads it back" with scenarios {
  (name, shown) = each(
    ("x\u{1b}[31m\nstep 999", "  air 1, x?[31m?step 999 1"),
    ("glacé\u{9b}\u{7f}", "  air 1, glacé?? 1"),
  )
  file = session_naming([name])
  expect Replay.load(file).world().materials.definitions[2].name == name
  scenarios.run(main, autostart: false, files: [("game.replay", file)], () => {
    lines = run_command("--replay game.replay").stdout.lines()
    expect lines.size == 2 and lines[1] == shown
  })
}

fn is_control(c: Char) -> Bool { Int(c) <= 0x1f or 0x7f <= Int(c) <= 0x9f }

// The report is its own two lines, with each name's other characters just as they were given.
fn expect_report_of(names: [Text]) {
  totals = names.map(name => {
    ", " + name.char_list().map(c => if is_control(c) { "?" } else { "{c}" }).join("") + " 1"
  })

  file = session_naming(names)
  checksum = crc.crc32(0, Replay.load(file).world().cells())
  scenarios.run(main, autostart: false, files: [("game.replay", file)], () => {
    expect run_command("--replay game.replay").stdout
      == "step 0: checksum {checksum.hex(8)}, 0% asleep\n  air 1{totals.join("")}\n"
  })
}

test "a report is just its two lines, whatever the names are" (names: Set<Text>) with scenarios {
  expect_report_of(names.keys().filter(name => name != "air" and name != "wall").first_items(14))
}

// The last block holds the code points that stand for raw bytes in the names of files.
test "only control characters are hidden, and not others that look unsafe" with scenarios {
  first = each(0, 0x2000, 0xfe00, 0x10_fe00)
  var name = ""
  for code in first..first + 0x200 { name.push_char(Char.of(u32(code)) else panic("it's valid")) }
  expect_report_of([name])
}
