const zeros = [u8(0); 32]

test "a name has up to 200 letters, digits and a few signs" {
  name = each("OMEGA.2027-01-07T03:14:15.926.fits", "1.map", "-", "a_b+c..", "a".repeat(200))
  expect Label.new(name, zeros).name == name
}

test "a name may have folders in front, to any depth" {
  name = each("a/b", "2027-01-08/r/m83.fits", "a../b.", "a/".repeat(99) + "bc")
  expect Label.new(name, zeros).name == name
}

test "any other name makes no label" {
  name = each("a".repeat(201), "", "..", ".hidden", "../x", "a b", "ñ.fits")
  expect Label.new(name, zeros) fails BadName { .. }
}

test "each folder has a name as a file does, and they all count toward the 200" {
  name = each("a/".repeat(99) + "bcd", "a/", "a//b", "a b/c", "a/b c", "/", "/a", "a\\b/c")
  expect Label.new(name, zeros) fails BadName { .. }
}

test "no folder leads up, stays put or is hidden" {
  name = each("a/../../x", "a/../b", "a/..", "./a", "a/./b", "a/.", ".a/b", "a/.b/c", "a/.b")
  expect Label.new(name, zeros) fails BadName { .. }
}

test "a name's folders are listed from the outermost" {
  expect Label.new("a", zeros).folders().is_empty()
  expect Label.new("a/bc/d", zeros).folders() == ["a", "a/bc"]
}

test "just these bytes may be in a name" {
  (before, after) = each(("", ""), ("b/", ""), ("", "/b"))
  allowed =
    List.filled_by(256, i => u8(i)).filter(byte => is_name(concat([before, ['a', byte], after])))
  expect allowed == "+-.0123456789:ABCDEFGHIJKLMNOPQRSTUVWXYZ_abcdefghijklmnopqrstuvwxyz".bytes
}

test "a short name is allowed just if each part between its slashes is" {
  name = List.filled_by(each(0..=6), _ => each(u8('a'), '.', '/'))
  expect is_name(name) == name.split('/').all(part => part.first() == 'a')
}
