import ../memory_store { MemoryStore }

const sample = Image { id: 7, size: 5, block_size: 2 }
const blocks: List<List<u8>> = [[1, 2], [3, 4], [5]]

type Block = Int where 0 <= it < 3
type Step = write(Block) | save | cut_power

fn reopen(edit store: MemoryStore, offered: Image = sample) -> Incoming {
  saved = store.load_map(offered.id).map(bytes => block_map.decode(bytes))
  open(edit store, offered, saved)
}

fn Incoming.missing(self) -> List<Bool> {
  var stored = Bits.filled(3, true)
  if @report(0, 100) is some(found) { found.copy_into(edit stored, 0) }
  List.filled_by(3, block => not stored.has(block))
}

test "blocks go to their places in any order, and the last one completes the image" {
  var store = MemoryStore.new()
  var incoming = reopen(edit store)
  expect incoming.write(edit store, 2, [5]) == :stored
  expect incoming.write(edit store, 0, [1, 2]) == :stored
  expect incoming.write(edit store, 0, [9, 9]) == :duplicate
  expect not incoming.try_complete(edit store) and store.finished.is_empty()

  expect incoming.write(edit store, 1, [3, 4]) == :stored
  expect incoming.try_complete(edit store) and incoming.is_complete()
  expect store.finished.get(7) == [1, 2, 3, 4, 5]
  expect not incoming.try_complete(edit store)
}

test "a saved map keeps its own idea of the image" {
  var store = MemoryStore.new()
  var incoming = reopen(edit store)
  incoming.save(edit store)
  expect reopen(edit store, Image { ..sample, size: 6 }).image == sample
}

test "an image agrees with two plain lists, through saves and power cuts" (steps: List<Step>) {
  var store = MemoryStore.new()
  var missing = List.filled(3, true)
  var missing_on_disk = List.filled(3, true)
  var incoming = reopen(edit store)
  for step in steps {
    match step {
      :write(block) => {
        expect (incoming.write(edit store, block, blocks[block]) == :stored) == missing[block]
        missing[block] = false
      }
      :save => {
        incoming.save(edit store)
        missing_on_disk = missing
      }
      :cut_power => {
        store.cut_power()
        incoming = reopen(edit store)
        missing = missing_on_disk
      }
    }

    expect incoming.missing() == missing
  }

  expect incoming.try_complete(edit store) == (not missing.has(true))
  if incoming.is_complete() { expect store.finished.get(7) == [1, 2, 3, 4, 5] }
}
