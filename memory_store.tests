// The other tests' power cuts mean nothing unless this store really loses what wasn't synced.

const sample = Image { id: 7, size: 2, block_size: 1 }

test "a power cut closes an image, and loses the writes since its last sync" {
  var store = MemoryStore.new()
  store.create(sample)
  expect store.write(sample, 0, [1]) == :stored
  store.sync(sample)
  expect store.write(sample, 1, [2]) == :stored

  store.cut_power()
  expect store.open_count() == 0 and store.resume(sample)
  store.sync(sample)
  store.finish(sample)
  expect store.finished.get(7) == [1, 0]
}

test "an image that's created again has no map and no blocks" {
  var store = MemoryStore.new()
  store.create(sample)
  expect store.write(sample, 0, [1]) == :stored
  store.sync(sample)
  store.save_map(sample, [9])

  store.create(sample)
  store.finish(sample)
  expect store.load_map(7) is none and store.finished.get(7) == [0, 0]
}
