// The envelope around a saved world or session: four bytes that say which it is, a byte for the
// version, the contents, and then a CRC-32 of all that, least significant byte first.

import crc

// A file only means the same under the same dice and rules, so any change to those needs a new
// version.
pub const base_version: u8 = 1

// A session only gets one of these if it has a shove or an added reaction, so older engines still
// read every file that they can play.
pub const shoves_version: u8 = 2
pub const additions_version: u8 = 3

pub table Kind | tag: Str | newest_version: u8 {
  world        | "SFWD"   | base_version
  session      | "SFSN"   | additions_version
}

pub type LoadError = wrong_kind | other_version(u8) | damaged

pub LoadError is Shown {
  fn text(self) -> Text {
    match self {
      :wrong_kind => "this isn't the kind of sandfall file that was expected"
      :other_version(found) => "the file is of version {found}, which this engine doesn't read"
      :damaged => "the file is damaged"
    }
  }
}

// The contents are written straight into the file, which starts with room for about `size` bytes.
pub inline fn write(
  kind: Kind,
  version: u8,
  size: Size,
  put_contents: fn(edit List<u8>),
) -> List<u8> {
  var file = copy kind.tag.bytes
  file.reserve_exact(size)
  file.push(version)
  put_contents(edit file)
  file.put_le32(crc.crc32(0, file))
  file
}

// Returns the contents.
pub fn unwrap(kind: Kind, file: [u8]) -> [u8] fails LoadError {
  rest = file.strip_prefix(kind.tag) else fail :wrong_kind
  if rest.size < 5 { fail :damaged }
  if file.le32(file.size - 4) != crc.crc32(0, file[..file.size - 4]) { fail :damaged }
  if not base_version <= rest[0] <= kind.newest_version { fail :other_version(rest[0]) }
  rest[1..rest.size - 4]
}

// The version of a file that `unwrap` has accepted.
pub fn version_of(kind: Kind, file: [u8]) -> u8 { file[kind.tag.size] }
