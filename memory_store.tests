// The other tests' power cuts mean nothing unless this store really loses what wasn't synced.

import ./core/samples { label_of }

const sample = Image { id: 7, size: 2, block_size: 1 }

test "a power cut closes an image, and loses the writes since its last sync" {
  var store = MemoryStore.new()
  store.create(sample)
  expect store.write(sample, 0, [1]) == :stored
  store.sync(sample)
  expect store.write(sample, 1, [2]) == :stored

  store.cut_power()
  expect store.open_count() == 0 and store.resume(sample)
  store.sync(sample)
  store.finish(sample)
  expect store.finished.get(7) == [1, 0]
}

test "an image that's created again has no map and no blocks" {
  var store = MemoryStore.new()
  store.create(sample)
  expect store.write(sample, 0, [1]) == :stored
  store.sync(sample)
  store.save_map(sample, [9])

  store.create(sample)
  store.finish(sample)
  expect store.load_map(7) is none and store.finished.get(7) == [0, 0]
}

test "an image is read back, and gets its name only when that's free" {
  var store = MemoryStore.new(), read = [u8(0); 1]
  label = label_of("a", "")
  store.create(sample)
  expect store.write(sample, 0, [1, 2]) == :stored
  store.sync(sample)
  store.read(sample, 1, edit read)
  expect read == [2]

  store.images["a"] = [9]
  expect store.is_name_taken(sample, label) and store.finish_as(sample, label) == :name_taken
  expect store.images.swap_remove("a") == [9] and not store.is_name_taken(sample, label)
  expect store.finish_as(sample, label) == :handed_over and store.images.swap_remove("a") == [1, 2]
  expect store.finish_as(sample, label) == :handed_over and store.images.is_empty()
}

test "an image that's discarded keeps only its new map" {
  var store = MemoryStore.new()
  store.create(sample)
  store.discard(sample, [9])
  expect not store.resume(sample)

  store.recreate(sample)
  expect store.load_map(7) == [9] and store.open_count() == 1
}

test "a name is taken by a file in its folder's place, or by a folder in its own" {
  var store = MemoryStore.new()
  store.create(sample)
  store.images["n/a/b"] = [9]

  taken = label_of(each("n", "n/a", "n/a/b", "n/a/b/c", "n/a/b/c/d"), "")
  expect store.is_name_taken(sample, taken) and store.finish_as(sample, taken) == :name_taken

  free = label_of(each("b", "n/b", "n/ab", "n/a/bc", "n/a/bc/d", "m/a/b"), "")
  expect not store.is_name_taken(sample, free) and store.finish_as(sample, free) == :handed_over
}
