const zeros = [u8(0); 32]

test "a name has up to 200 letters, digits and a few signs" {
  name = each("OMEGA.2027-01-07T03:14:15.926.fits", "1.map", "-", "a_b+c..", "a".repeat(200))
  expect Label.new(name, zeros).name == name
}

test "any other name makes no label" {
  name = each("a".repeat(201), "", "..", ".hidden", "../x", "a/b", "a b", "ñ.fits")
  expect Label.new(name, zeros) fails BadName { .. }
}

test "just these bytes may be in a name" {
  allowed = List.filled_by(256, i => u8(i)).filter(byte => is_name(['a', byte]))
  expect allowed == "+-.0123456789:ABCDEFGHIJKLMNOPQRSTUVWXYZ_abcdefghijklmnopqrstuvwxyz".bytes
}
