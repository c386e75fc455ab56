// What a session records, and what it leaves out.

import ../classic { sand, stone }
import ../sandfall { Replay }
import ../tests/charms { charm, curse, refusals }
import ../tests/pictures { picture_of, world_of }

test "a blocked shove leaves a session settled and saves the same, and a real one drops a grain" {
  var session = Session.new(World.new(classic.materials(), 40, 20, 1))
  shelf: Shape = :rectangle(0, 10, 10, 1)
  _ = session.paint(shelf, stone)
  _ = session.paint(:rectangle(5, 9, 1, 1), sand)
  for _ in 0..10 { session.step() }
  expect session.world.is_settled()

  file = session.save()
  expect session.shove(shelf, :up, 1) == 0
  expect session.world.is_settled() and session.save() == file

  expect session.shove(shelf, :right, 20) == 20 and session.world.get(5, 9) == sand
  for _ in 0..100 { session.step() }
  expect session.world.get(5, 19) == sand and session.world.is_settled()
}

test "a shove that only carries air through air is recorded, and kept by a game that takes over" {
  var session = Session.new(world_of("...."))
  expect session.shove(:rectangle(0, 0, 1, 1), :right, 9) == 3
  expect picture_of(session.world) == "...."
  file = session.save()
  expect file[4] == 2 and Replay.load(file).into_session().save() == file
}

test "a reaction that a session refuses isn't recorded" {
  at = each(0..refusals.size)
  (reaction, error) = refusals[at]
  var session = Session.new(world_of("w#"))
  if at == refusals.size - 1 { session.add_reaction(curse) }
  file = session.save()
  expect session.add_reaction(reaction) fails error
  expect session.save() == file
}

test "a session that starts from a charmed world is saved as if that was made with the charm" {
  var charmed = world_of("w#")
  charmed.add_reaction(charm)
  born_charmed = World.from_cells(charmed.materials, 2, 1, 1, charmed.cells())
  file = Session.new(charmed).save()
  expect file[4] == 1 and file == Session.new(born_charmed).save()
}
