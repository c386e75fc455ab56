// Writes an ordinary replay, and three that would hold a game up. Those are put
// together by hand, since recording one takes as long as playing it.

import bytes
import io
import ../classic { sand, stone }
import ../engine/files
import ../engine/recording { Edits, Paint, Shove }
import ../engine/snapshot { Snapshot }
import ../sandfall { Session, World }

// Stone is painted over most of a large world, and shoved right and back at the last step.
fn stone_replay(round_trips: Size, last_step: Size) -> List<u8> {
  paint = Paint { step: 0, shape: :rectangle(0, 0, 1024, 800), material: stone, replacing: none }
  shoves = List.filled_by(2 * round_trips, n => Shove {
    step: last_step,
    paints_before: 1,
    shape: :rectangle(i32(255 * (n % 2)), 0, 1024, 800),
    direction: if n % 2 == 0 { :right } else { :left },
    distance: 255,
    strength: 0,
  })

  file = World.new(classic.materials(), 1280, 800, 1).save()
  start = bytes.try_decode<Snapshot>(files.unwrap(:world, file)) else panic("it was just saved")
  recording.write(start, Edits { paints: [paint], shoves }, last_step)
}

fn ordinary_replay() -> List<u8> {
  var session = Session.new(World.new(classic.materials(), 60, 20, 1))
  _ = session.paint(:circle(15, 5, 5), sand)
  for _ in 0..300 { session.step() }
  session.save()
}

fn main() {
  io.save("ordinary.replay", ordinary_replay())
  io.save("slow.replay", stone_replay(100, 0))
  io.save("late.replay", stone_replay(100, 1))
  io.save("endless.replay", stone_replay(0, snapshot.max_saved_steps))
}
