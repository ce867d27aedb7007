import ../memory_store { MemoryStore }
import ./samples { label_of }

const sample = Image { id: 7, size: 5, block_size: 2 }
const blocks: List<List<u8>> = [[1, 2], [3, 4], [5]]

type Block = Int where 0 <= it < 3
type Step = write(Block) | save | cut_power

fn reopen(edit store: MemoryStore, offered: Image = sample) -> Incoming {
  saved = store.load_map(offered.id).map(bytes => block_map.decode(bytes))
  open(edit store, offered, saved)
}

fn Incoming.missing(self) -> List<Bool> {
  var stored = Bits.filled(3, true)
  if @report(0, 100) is some(found) { found.copy_into(edit stored, 0) }
  List.filled_by(3, block => not stored.has(block))
}

test "blocks go to their places in any order, and the last one completes the image" {
  var store = MemoryStore.new()
  var incoming = reopen(edit store)
  expect incoming.write(edit store, 2, [5]) == :stored
  expect incoming.write(edit store, 0, [1, 2]) == :stored
  expect incoming.write(edit store, 0, [9, 9]) == :duplicate
  expect not incoming.try_complete(edit store) and store.finished.is_empty()

  expect incoming.write(edit store, 1, [3, 4]) == :stored
  expect incoming.try_complete(edit store) and incoming.is_complete()
  expect store.finished.get(7) == [1, 2, 3, 4, 5]
  expect not incoming.try_complete(edit store)
}

test "a saved map keeps its own idea of the image" {
  var store = MemoryStore.new()
  var incoming = reopen(edit store)
  incoming.save(edit store)
  expect reopen(edit store, Image { ..sample, size: 6 }).image == sample
}

test "an image agrees with two plain lists, through saves and power cuts" (steps: List<Step>) {
  var store = MemoryStore.new()
  var missing = List.filled(3, true)
  var missing_on_disk = List.filled(3, true)
  var incoming = reopen(edit store)
  for step in steps {
    match step {
      :write(block) => {
        expect (incoming.write(edit store, block, blocks[block]) == :stored) == missing[block]
        missing[block] = false
      }
      :save => {
        incoming.save(edit store)
        missing_on_disk = missing
      }
      :cut_power => {
        store.cut_power()
        incoming = reopen(edit store)
        missing = missing_on_disk
      }
    }

    expect incoming.missing() == missing
  }

  expect incoming.try_complete(edit store) == (not missing.has(true))
  if incoming.is_complete() { expect store.finished.get(7) == [1, 2, 3, 4, 5] }
}

const labeled = Image { ..sample, tag: 1 }
const right = label_of("a", [1, 2, 3, 4, 5])

// Opens the labeled image, and gives it its blocks and then a label.
fn filled(edit store: MemoryStore, label: Label) -> Incoming {
  var incoming = reopen(edit store, labeled)
  for block, bytes in blocks { _ = incoming.write(edit store, block, bytes) }
  expect not incoming.try_complete(edit store)
  expect incoming.hear_label(edit store, label) and not incoming.try_complete(edit store)
  incoming
}

test "a labeled image is handed over only by its check" {
  var store = MemoryStore.new()
  var incoming = filled(edit store, right)
  expect not incoming.hear_label(edit store, label_of("b", [1, 2, 3, 4, 5]))
  expect incoming.check(edit store, 4) == :unfinished and store.images.is_empty()
  expect incoming.check(edit store, 4) == :passed and not incoming.needs_check()
  expect store.images.get("a") == [1, 2, 3, 4, 5] and store.finished.is_empty()

  // Its own name isn't in its way, and there's nothing left to read.
  incoming = filled(edit store, right)
  expect incoming.refusal() is none and incoming.check(edit store, 1) == :passed
}

test "each mismatch discards the blocks, and the second refuses the image" {
  var store = MemoryStore.new()
  for _ in 0..2 {
    var incoming = filled(edit store, label_of("a", [9]))
    expect incoming.refusal() is none and incoming.check(edit store, 5) == :mismatch
    store.cut_power()
    expect reopen(edit store, labeled).missing() == [true, true, true]
  }

  expect reopen(edit store, labeled).refusal() == :checksum_mismatch
  expect store.images.is_empty() and not store.resume(labeled)
}

test "a name that's taken holds the image back until it's free" {
  var store = MemoryStore.new()
  var incoming = filled(edit store, right)
  store.images["a"] = [9]
  expect incoming.check(edit store, 5) == :name_taken

  incoming = filled(edit store, right)
  expect incoming.refusal() == :name_taken and not incoming.needs_check()
  expect store.images.swap_remove("a") == [9]
  expect incoming.hear_label(edit store, right) and incoming.check(edit store, 5) == :passed
}

test "a check that a taken name interrupts starts again" {
  var store = MemoryStore.new()
  _ = filled(edit store, right)
  var incoming = reopen(edit store, labeled)
  expect incoming.check(edit store, 4) == :unfinished

  store.images["a"] = [9]
  expect incoming.hear_label(edit store, right) and store.write(labeled, 0, [9]) == :stored
  store.images.clear()
  expect incoming.hear_label(edit store, right) and incoming.check(edit store, 5) == :mismatch
}
