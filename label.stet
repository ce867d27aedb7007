// What an image is called, and what its contents should be.

pub module

import crc
import ./image { Tag }

pub const longest_name = 200

pub type Sha256Digest = [u8; 32]

pub type Label { pub readonly name: Text, pub readonly checksum: Sha256Digest }
  claim is_name(@name.bytes)

pub Label is Equal

// A name breaks the rule of `is_name`.
pub data BadName { name: Text }

BadName is Shown {
  fn text(self) -> LogLine {
    "can't use {@name} as a name: it has to be 1 to 200 ASCII letters, digits and . _ - + : /, and no part of it between slashes can be empty or have a dot first"
  }
}

// `checksum` is the SHA-256 of the image's contents.
pub fn Label.new(name: Str, checksum: Sha256Digest) -> Label fails BadName {
  claim fails == not is_name(name.bytes)
  claim if succeeds { result.name == name and result.checksum == checksum }

  if not is_name(name.bytes) { fail BadName { name } }
  Label { name, checksum }
}

pub fn Label.tag(self) -> Tag {
  claim result != 0

  1 + crc.crc32c(crc.crc32c(0, @checksum), @name) % 127
}

// The folders that the name is in, outermost first. For `a/b/c`, they're `a` and `a/b`.
pub fn Label.folders(self) -> List<Text> {
  claim every at, byte in @name.bytes {
    if byte == '/' { result.has(@name[..at]) }
  }

  var folders = List<Text>()
  for at, byte in @name.bytes {
    if byte == '/' { folders.push(@name[..at]) }
  }

  folders
}

// A name is a file's, after any number of folders' that are each followed by `/`. Each of those is
// ASCII letters, digits and `. _ - + :`, and doesn't begin with a dot. In all it has up to 200.
pub fn is_name(name: [u8]) -> Bool {
  claim if result { stays_inside(name) }
  claim if result {
    every byte in name { byte != '\\' and ' ' < byte < 127 }
  }

  if not (1 <= name.size <= longest_name) or name.last() == '/' { return false }
  for at, byte in name {
    starts_part = at == 0 or name[at - 1] == '/'
    if starts_part and byte is '.' | '/' { return false }
    if byte != '/' and not is_name_byte(byte) { return false }
  }

  true
}

// Whether each step of a path is to a visible entry of the folder before it. So it isn't absolute,
// and none of its parts is empty, `.` or `..`.
pub spec fn stays_inside(path: [u8]) -> Bool {
  every at in 0..=path.size {
    if at == 0 or path[at - 1] == '/' { at < path.size and path[at] != '.' and path[at] != '/' }
  }
}

fn is_name_byte(byte: u8) -> Bool {
  byte is 'a'..='z' | 'A'..='Z' | '0'..='9' | '.' | '_' | '-' | '+' | ':'
}
