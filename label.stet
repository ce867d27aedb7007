// What an image is called, and what its contents should be.

pub module

import crc
import ./image { Tag }

pub const longest_name = 200

pub type Sha256Digest = [u8; 32]

pub type Label { pub readonly name: Text, pub readonly checksum: Sha256Digest }
  claim is_name(@name.bytes)

pub Label is Equal

// A name breaks the rule of `is_name`.
pub data BadName { name: Text }

BadName is Shown {
  fn text(self) -> LogLine {
    "can't use {@name} as a name: it has to be 1 to 200 ASCII letters, digits and . _ - + : with no dot first"
  }
}

// `checksum` is the SHA-256 of the image's contents.
pub fn Label.new(name: Str, checksum: Sha256Digest) -> Label fails BadName {
  claim fails == not is_name(name.bytes)
  claim if succeeds { result.name == name and result.checksum == checksum }

  if not is_name(name.bytes) { fail BadName { name } }
  Label { name, checksum }
}

pub fn Label.tag(self) -> Tag {
  claim result != 0

  1 + crc.crc32c(crc.crc32c(0, @checksum), @name) % 127
}

// A name is 1 to 200 ASCII letters, digits and `. _ - + :`, and doesn't begin with a dot.
pub fn is_name(name: [u8]) -> Bool {
  // In a path, it can only mean one visible entry of the folder that comes before it.
  claim if result { name.size > 0 and name[0] != '.' }
  claim if result {
    every byte in name { byte != '/' and byte != '\\' and ' ' < byte < 127 }
  }

  1 <= name.size <= longest_name and name[0] != '.' and name.all(byte => is_name_byte(byte))
}

fn is_name_byte(byte: u8) -> Bool {
  byte is 'a'..='z' | 'A'..='Z' | '0'..='9' | '.' | '_' | '-' | '+' | ':'
}
