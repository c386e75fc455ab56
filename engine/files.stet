// The envelope around a saved world or session: four bytes that say which it is, a byte for the
// version, the contents, and then a CRC-32 of all that, least significant byte first.

import crc

// A file only means the same under the same dice and rules, so any change to those needs a new
// version.
const version: u8 = 1

pub table Kind | tag: Str {
  world        | "SFWD"
  session      | "SFSN"
}

pub type LoadError = wrong_kind | other_version(u8) | damaged

pub LoadError is Shown {
  fn text(self) -> Text {
    match self {
      :wrong_kind => "this isn't the kind of sandfall file that was expected"
      :other_version(found) => "the file is of version {found}, and this engine reads {version}"
      :damaged => "the file is damaged"
    }
  }
}

// The contents are written straight into the file, which starts with room for about `size` bytes.
pub inline fn write(kind: Kind, size: Size, put_contents: fn(edit List<u8>)) -> List<u8> {
  var file = copy kind.tag.bytes
  file.reserve_exact(size)
  file.push(version)
  put_contents(edit file)
  file.put_le32(crc.crc32(0, file))
  file
}

// Returns the contents.
pub fn unwrap(kind: Kind, file: [u8]) -> [u8] fails LoadError {
  rest = file.strip_prefix(kind.tag) else fail :wrong_kind
  if rest.size < 5 { fail :damaged }
  if file.le32(file.size - 4) != crc.crc32(0, file[..file.size - 4]) { fail :damaged }
  if rest[0] != version { fail :other_version(rest[0]) }
  rest[1..rest.size - 4]
}
