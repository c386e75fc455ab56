// One kind of a replay's edits, which are played in order.
//
// A game that takes over needs those that have been played, apart from any that did nothing.
// They're kept at the front of the same list, so playing takes no more memory.

// The first `kept` have been played and kept, and those from `played` on are still to come.
pub type Playlist<Edit: Plain> {
  edits: List<Edit>,
  pub readonly kept: Size = 0,
  pub readonly played: Size = 0,
} where kept <= played <= edits.size

pub spec fn Playlist.past(self) -> [Edit] { @edits[..@kept] }

pub spec fn Playlist.coming(self) -> [Edit] { @edits[@played..] }

pub fn Playlist.new(take edits: List<Edit>) -> Playlist<Edit> { Playlist { edits } }

// How many are still to come.
pub inline fn Playlist.left(self) -> Size { @edits.size - @played }

pub inline fn Playlist.next(self) -> Edit? { @edits.get(@played) }

// Moves past the next edit, and keeps this record of it.
pub inline fn Playlist.keep(edit self, record: Edit) {
  require @played < @edits.size

  @edits[@kept] = record
  @kept += 1
  @played += 1
}

// Moves past the next edit, and forgets it.
pub inline fn Playlist.skip(edit self) {
  require @played < @edits.size

  @played += 1
}

pub fn Playlist.into_past(take self) -> List<Edit> {
  var past = take @edits
  past.truncate(@kept)
  past
}
