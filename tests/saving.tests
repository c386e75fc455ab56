import bytes
import crc
import sim
import ../classic { sand, water }
import ../engine/files
import ../engine/snapshot { Snapshot }
import ../sandfall { Decay, World, air, wall }
import ./generated { any_materials, any_noisy_world, wrap }
import ./made_up
import ./plain { PlainWorld }
import ./running { run_both }

fn small_file() -> List<u8> {
  World.from_cells(classic.materials(), 3, 1, 9, [sand, air, water]).save()
}

test "a loaded world carries on as the original does" (seed: u64) {
  var world = any_noisy_world(any_materials(), seed)
  for _ in 0..Sim.below(6) { world.step() }
  var loaded = World.load(world.save())
  expect loaded.cells() == world.cells() and loaded.steps == world.steps
  expect loaded.materials.definitions == world.materials.definitions
  for _ in 0..8 {
    world.step()
    loaded.step()
    expect loaded.cells() == world.cells()
  }
}

test "a world that has run for years steps by the same rules, and saves its count" {
  steps = each(1 << 31, 1 << 32, (1 << 53) - 2) - 2
  file = made_up.noisy_world(classic.materials(), 9, 9, u64.max_value()).save()
  young = bytes.try_decode<Snapshot>(files.unwrap(:world, file)) else panic("it was just saved")
  var world = World.load(wrap(:world, bytes.encode(Snapshot { ..young, steps })))
  var plain = PlainWorld.of(world)
  for _ in 0..4 {
    run_both(edit world, edit plain, 1)
    world = World.load(world.save())
    expect world.cells() == plain.cells
  }

  expect world.steps == steps + 4 and world.seed == u64.max_value()
}

test "a file that's cut short or has a wrong byte is refused" {
  file = small_file()
  for at in 0..file.size {
    var changed = copy file
    changed[at] ^= 0x10
    for bad in [changed[..], file[..at]] {
      if at < 4 {
        expect World.load(bad) fails :wrong_kind
      } else {
        expect World.load(bad) fails :damaged
      }
    }
  }
}

test "a file from another version of the engine is refused" {
  var file = small_file()
  file.truncate(file.size - 4)
  file[4] = 2
  file.put_le32(crc.crc32(0, file))
  expect World.load(file) fails :other_version(2)
}

test "a file with a good checksum and impossible contents is refused" {
  file = small_file()
  good = bytes.try_decode<Snapshot>(files.unwrap(:world, file)) else panic("it was just saved")
  for bad in [
    Snapshot { ..good, width: 1 << 20, height: 1 << 20 },
    Snapshot { ..good, cells: [0xff, 0] },
    Snapshot { ..good, steps: 1 << 56 },
    Snapshot { ..good, definitions: good.definitions + good.definitions },
    Snapshot { ..good, definitions: [] },
    Snapshot { ..good, decays: [Decay { of: wall, into: air, chance: 1 }] },
  ] {
    expect World.load(wrap(:world, bytes.encode(bad))) fails :damaged
  }
}

// The checksum would turn away nearly all random damage, so this damage goes inside it.
test "whatever a file holds, it's refused or it runs" (changes: List<(u16, u8)>) {
  var contents = copy files.unwrap(:world, small_file())
  for (at, byte) in changes.first_items(3) { contents[at % contents.size] = byte }
  var world = World.load(wrap(:world, contents)) catch :damaged { return }
  world.step()
  expect world.cells().all(material => world.materials.has(material))
}
