type Length = Int where 0 <= it <= 3000
type Step = keep(Length) | abandon(Length) | remove(u8)

fn Spool.add(edit self, datagram: [u8]) -> Slot {
  @write_draft(datagram.size, (edit into) => into.copy_from(datagram))
  @keep()
}

test "datagrams are kept intact, in whatever order others are removed" (steps: List<Step>) {
  var spool = Spool.new(), held = List<(Slot, List<u8>)>()
  for i, step in steps {
    match step {
      :keep(size) => {
        datagram = List.filled(size, u8.wrap(i))
        held.push((spool.add(datagram), datagram))
      }
      :abandon(size) => spool.write_draft(size, (edit into) => into.fill(0xff))
      :remove(at) => if not held.is_empty() { spool.remove(held.remove(Int(at) % held.size).0) }
    }

    for (slot, datagram) in held { expect spool.datagram(slot) == datagram }
  }
}

test "a datagram that stays long holds only its own page, and a huge one fits" {
  var spool = Spool.new(), slots = Deque<Slot>()
  first = spool.add([1, 2, 3])
  for _ in 0..2000 {
    slots.push_back(spool.add([u8(7); 1000]))
    if slots.size > 10 and slots.pop_front() is some(slot) { spool.remove(slot) }
  }

  expect spool.datagram(first) == [1, 2, 3] and spool.bytes.size <= 40_000

  huge = List.filled(1_000_000, u8(9))
  slot = spool.add(huge)
  expect spool.datagram(slot) == huge
}
