import server/scenarios { read_file_bytes, run_command }
import ../classic { sand }

test "a replay that's between two reports still shows how it starts and ends" with scenarios {
  var world = World.new(classic.materials(), 4, 4, 1)
  for _ in 0..10 { world.step() }
  var session = Session.new(world)
  _ = session.paint(:circle(1, 1, 1), sand)
  for _ in 0..150 { session.step() }
  scenarios.run(main, autostart: false, files: [("game.replay", session.save())], () => {
    printed = run_command("--replay game.replay").stdout
    expect printed.starts_with("step 10: ") and printed.contains("step 160: ")
  })
}

test "any replay shows its first world, each 200th and its last, once each" with scenarios {
  first = each(0, 1, 199, 200)
  last = first + each(0, 1, 200, 401)
  var world = World.new(classic.materials(), 4, 4, 1)
  for _ in 0..first { world.step() }
  var session = Session.new(world)
  var shown = List<World>()
  for step in first..=last {
    if step > first { session.step() }
    _ = session.paint(:circle(step % 4, 0, 1), u8(step % 7))
    if step == first or step == last or step % 200 == 0 { shown.push(copy session.world) }
  }

  scenarios.run(main, autostart: false, files: [("game.replay", session.save())], () => {
    printed = run_command("--replay game.replay --out run").stdout
    reports = printed.lines().filter(line => line.starts_with("step "))
    expect reports.size == shown.size
    for at, frame in shown {
      checksum = crc.crc32(0, frame.cells())
      expect reports[at].starts_with("step {frame.steps}: checksum {checksum.hex(8)}")
      expect read_file_bytes("run/step-{frame.steps.zero_pad(4)}.bmp") == picture.bmp(frame)
    }
  })
}
