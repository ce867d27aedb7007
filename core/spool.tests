type Length = Int where 0 <= it <= 3000
type Step = keep(Length) | abandon(Length) | remove(u8)

fn Spool.add(edit self, datagram: [u8]) -> Slot {
  @write_draft(datagram.size, :sealed, (edit into) => into.copy_from(datagram))
  @keep()
}

test "datagrams are kept intact, in whatever order others are removed" (steps: List<Step>) {
  var spool = Spool.new(), held = List<(Slot, List<u8>)>()
  for i, step in steps {
    match step {
      :keep(size) => {
        datagram = List.filled(size, u8.wrap(i))
        held.push((spool.add(datagram), datagram))
      }
      :abandon(size) => spool.write_draft(size, :unsealed, (edit into) => into.fill(0xff))
      :remove(at) => if not held.is_empty() { spool.remove(held.remove(Int(at) % held.size).0) }
    }

    for (slot, datagram) in held { expect spool.datagram(slot) == datagram }
  }
}

test "a datagram that stays long holds only its own page, and a huge one fits" {
  var spool = Spool.new(), slots = Deque<Slot>()
  first = spool.add([1, 2, 3])
  for _ in 0..2000 {
    slots.push_back(spool.add([u8(7); 1000]))
    if slots.size > 10 and slots.pop_front() is some(slot) { spool.remove(slot) }
  }

  expect spool.datagram(first) == [1, 2, 3] and spool.pages.size <= 4

  huge = List.filled(largest_page + 1, u8(9))
  slot = spool.add(huge)
  expect spool.datagram(slot) == huge
}

test "every datagram is sealed, and only those that weren't damaged are found intact" {
  // There are enough of the largest to fill pages that several cores share.
  (count, size) = each((5, 0), (300, 50), (500, 1400))
  var spool = Spool.new(), slots = List<Slot>()
  for i in 0..count {
    spool.write_draft(size + wire.checksum_size, :unsealed, (edit into) => into.fill(u8.wrap(i)))
    if i % 7 == 3 {
      spool.edit_draft((edit draft) => { draft[i % draft.size] ^= 1 })
    }

    slots.push(spool.keep())
  }

  for i, slot in slots {
    var expected = List.filled(size, u8.wrap(i))
    wire.seal(edit expected)
    if i % 7 == 3 { expected[i % expected.size] ^= 1 }

    spool.remove(slot)
    expect spool.datagram(slot) == expected
    expect spool.checked_contents(slot) == if i % 7 == 3 { none } else { expected[..size] }
  }
}
