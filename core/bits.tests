type Position = Int where 0 <= it <= 200
type Step = set(Position, Bool) | fill(Position, Position, Bool)

test "Bits agrees with a list of Bools" (size: Position, start: Bool, steps: List<Step>) {
  var bits = Bits.filled(size, start), model = List.filled(size, start)
  for step in steps {
    match step {
      :set(i, value) => if i < size {
        bits.set(i, value)
        model[i] = value
      }
      :fill(a, b, value) => {
        (from, to) = (min(min(a, b), size), min(max(a, b), size))
        bits.fill(from, to, value)
        for i in from..to { model[i] = value }
      }
    }
  }

  expect List.filled_by(size, i => bits.has(i)) == model
  expect not bits.has(-1) and not bits.has(size)
  for from in 0..=size by 7 {
    part = bits.slice(from, size)
    expect List.filled_by(part.size, i => part.has(i)) == model[from..]
    for value in [false, true] {
      expect bits.find(value, from, size) == from + (model[from..].find(value) else (size - from))
    }
  }
}

test "a search stops at its limit, even inside a word" {
  var bits = Bits.filled(130, false)
  bits.set(70, true)
  expect bits.find(true, 0, 69) == 69 and bits.find(true, 0, 71) == 70
  expect bits.find(true, 71, 130) == 130
}
