import server/scenarios { run_command }
import ../classic { sand }

test "a replay that's between two reports still shows how it starts and ends" with scenarios {
  var world = World.new(classic.materials(), 4, 4, 1)
  for _ in 0..10 { world.step() }
  var session = Session.new(world)
  _ = session.paint(:circle(1, 1, 1), sand)
  for _ in 0..150 { session.step() }
  scenarios.run(main, autostart: false, files: [("game.replay", session.save())], () => {
    printed = run_command("--replay game.replay").stdout
    expect printed.starts_with("step 10: ") and printed.contains("step 160: ")
  })
}
