// What a session's file holds. Steps are deterministic, so a recording only needs the world that it
// started from and the game's edits.
//
// Version 1 is a Recording, which has the paints. Version 2 follows that with a list of shoves, and
// version 3 follows both with a list of additions.

import bytes { Bytes }
import ./files { LoadError }
import ./lines { Direction }
import ./materials { Material, Materials, Reaction, are_for_one_pair }
import ./shapes { CompactShape }
import ./snapshot { Snapshot }
import ./world { World }

// A call of paint, made when the world had taken that many steps.
pub data Paint { step: Size, shape: CompactShape, material: Material, replacing: Material? }

// A call of shove.
pub data Shove {
  step: Size,
  // How many of the session's paints came first.
  paints_before: Size,
  shape: CompactShape,
  direction: Direction,
  distance: u8,
  strength: u8,
}

Shove is Bytes

// A call of add_reaction. Only a step looks at reactions, so its place among that step's paints and
// shoves doesn't matter.
pub data Addition { step: Size, reaction: Reaction }
Addition is Bytes

// All of a game's edits, with each kind in the order that they were made.
pub data Edits {
  paints: List<Paint> = [],
  shoves: List<Shove> = [],
  additions: List<Addition> = [],
}

// A file calls its paints "edits", and that name is among its bytes.
data Recording { start: Snapshot, paints: List<Paint>, last_step: Size }
Recording is Bytes { paints as "edits" }

// This is written in just the same bytes as a Recording, with no copy of the paints.
data RecordingView { start: Snapshot, paints: [Paint], last_step: Size }
RecordingView is Bytes { paints as "edits" }

pub fn write(start: Snapshot, edits: Edits, last_step: Size) -> List<u8> {
  version = edits.file_version()
  files.write(:session, version, start.size() + edits.size(), (edit file) => {
    bytes.encode_to(RecordingView { start, paints: edits.paints, last_step }, edit file)
    if version >= files.shoves_version { bytes.encode_to(edits.shoves, edit file) }
    if version >= files.additions_version { bytes.encode_to(edits.additions, edit file) }
  })
}

// The oldest version that can hold them all.
fn Edits.file_version(self) -> u8 {
  if not @additions.is_empty() { return files.additions_version }
  if @shoves.is_empty() { files.base_version } else { files.shoves_version }
}

// About how many bytes each kind of edit takes in a file. These only decide how much room a file
// starts with, and it grows if they're too low.
const paint_bytes = 20
const shove_bytes = 28
const addition_bytes = 20

// A guess at their size in a file.
fn Edits.size(self) -> Size {
  paint_bytes * @paints.size + shove_bytes * @shoves.size + addition_bytes * @additions.size
}

// What a file holds, once it's known that it can be played to its end.
pub data Checked { start: World, edits: Edits, last_step: Size }

pub fn read(file: [u8]) -> Checked fails LoadError {
  claim if succeeds {
    result.start.steps <= result.last_step
      and defines_all(result.start.materials, result.edits.paints)
      and accepts_all(result.start.materials, result.edits.additions)
  }

  var (saved, edits, last_step) = decode(file)
  start = World.from_snapshot(saved)
  if not start.steps <= last_step <= snapshot.max_saved_steps { fail :damaged }
  if not can_play_paints(edits, start, last_step) { fail :damaged }
  if not can_play_shoves(edits, start, last_step) { fail :damaged }
  if not can_play_additions(edits, start, last_step) { fail :damaged }
  Checked { start, edits, last_step }
}

// Returns what `write` was given.
fn decode(file: [u8]) -> (Snapshot, Edits, Size) fails LoadError {
  contents = files.unwrap(:session, file)
  version = files.version_of(:session, file)
  var at = 0
  recording = bytes.try_decode_at<Recording>(contents, edit at) else fail :damaged
  Recording { start, paints, last_step } = take recording
  var edits = Edits { paints }
  if version >= files.shoves_version {
    edits.shoves = bytes.try_decode_at<List<Shove>>(contents, edit at) else fail :damaged
  }

  if version >= files.additions_version {
    edits.additions = bytes.try_decode_at<List<Addition>>(contents, edit at) else fail :damaged
  }

  if at != contents.size { fail :damaged }
  (start, edits, last_step)
}

// Whether the world has each paint's materials, and their steps are in order.
fn can_play_paints(edits: Edits, start: World, last_step: Size) -> Bool {
  claim if result { defines_all(start.materials, edits.paints) }

  var step = start.steps
  for paint in edits.paints {
    if not step <= paint.step <= last_step { return false }
    if not start.materials.has(paint.material) { return false }
    if paint.replacing is some(replaced) and not start.materials.has(replaced) { return false }
    step = paint.step
  }

  true
}

// Whether each shove comes after the last one, at a step between those of the paints around it.
fn can_play_shoves(edits: Edits, start: World, last_step: Size) -> Bool {
  paints = edits.paints
  var step = start.steps, painted = 0
  for shove in edits.shoves {
    if not painted <= shove.paints_before <= paints.size { return false }
    painted = shove.paints_before
    earliest = if painted > 0 { max(step, paints[painted - 1].step) } else { step }
    latest = if painted < paints.size { paints[painted].step } else { last_step }
    if not earliest <= shove.step <= latest { return false }
    step = shove.step
  }

  true
}

// Whether the world would take each reaction in turn, and their steps are in order.
fn can_play_additions(edits: Edits, start: World, last_step: Size) -> Bool {
  claim if result { accepts_all(start.materials, edits.additions) }

  var materials = copy start.materials, step = start.steps
  for at, addition in edits.additions {
    invariant materials.reactions
      == start.materials.reactions + edits.additions[..at].map(added => added.reaction)

    if not step <= addition.step <= last_step { return false }
    materials.add_reaction(addition.reaction) catch _ { return false }
    step = addition.step
  }

  true
}

// Whether a set has every material that these paints name.
pub spec fn defines_all(materials: Materials, paints: [Paint]) -> Bool {
  every paint in paints {
    materials.has(paint.material) and materials.has(paint.replacing else paint.material)
  }
}

// Whether a set accepts each of these reactions, and still would after taking the others.
pub spec fn accepts_all(materials: Materials, additions: [Addition]) -> Bool {
  every at in 0..additions.size {
    materials.accepts(additions[at].reaction) and every earlier in 0..at {
      not are_for_one_pair(additions[earlier].reaction, additions[at].reaction)
    }
  }
}
