// Checks all that a receiver says against what its store really holds. The proofs take one call at
// a time and trust the store, so this covers whole runs, with a store that fails.
import ./core/bits { Bits }
import ./core/samples { block_datagram, label_of, poll_datagram }
import ./core/wire { Header, Poll }

const origin = MonotonicTime.distant_past() + 1h
const block_count = 10

// The last two are labeled.
type Id = Int where 0 <= it < 5
type Block = Int where 0 <= it < block_count

fn label_for(id: Id) -> Label? {
  if id < 3 { return none }
  label_of("{id}.fits", List.filled_by(block_count, block => byte_of(u64(id), block)))
}

fn image_of(id: Id) -> Image {
  Image { id: u64(id), size: block_count, block_size: 1, tag: label_for(id)?.tag() else 0 }
}

fn byte_of(id: u64, block: Size) -> u8 { u8(16 * Int(id) + block) }

type Call = load_map | create | resume | write | sync | save_map | finish | read | look | discard
type Fault = fail_before(Call) | fail_after(Call) | busy
data Broken {}

type Progress = missing | written | synced

type Place {
  blocks: List<Progress> = List.filled(block_count, Progress.missing),
  map: List<u8>? = none,
  is_open: Bool = false,
  is_finished: Bool = false,

  // For a labeled image: how much has been read back in order, and what else has befallen it.
  read_to: Size = 0,
  is_spoiled: Bool = false,
  was_discarded: Bool = false,
  is_name_taken: Bool = false,
  was_name_taken: Bool = false,
}

// It reads the map's bytes by hand, so that it shares no code with the receiver.
fn Place.map_records(self, block: Size) -> Bool {
  map = @map else return false
  map[8] == 2 or (map[27 + block / 8] >> (block % 8)) & 1 == 1
}

fn Place.turn_written_into(edit self, progress: Progress) {
  for edit block in @blocks {
    if block == :written { block = progress }
  }
}

// A store that knows what became of each block, and objects to any misuse.
type Ledger { places: List<Place> = List.filled(5, Place {}), fault: Fault? = none }

fn Ledger.place(self, id: u64) -> edit Place { @places[Int(id)] }

fn Ledger.meets(edit self, fault: Fault) -> Bool {
  if @fault != fault { return false }
  @fault = none
  true
}

fn Ledger.attempt(edit self, call: Call, id: u64, change: fn(edit Place)) {
  if @meets(:fail_before(call)) {
    // A sync that fails loses what it should have saved, and a later one doesn't say so.
    if call == :sync { @place(id).turn_written_into(:missing) }
    fail Broken {}
  }

  change(edit @place(id))
  if @meets(:fail_after(call)) { fail Broken {} }
}

Ledger is Store {
  fn load_map(edit self, id: u64) -> List<u8>? fails Broken {
    @attempt(:load_map, id, (edit _) => {})
    @place(id).map
  }

  fn create(edit self, image: Image) fails Broken {
    @attempt(:create, image.id, (edit place) => {
      expect place.map is none
      place = Place {
        is_open: true,
        is_name_taken: place.is_name_taken,
        was_name_taken: place.was_name_taken,
      }
    })
  }

  fn resume(edit self, image: Image) -> Bool fails Broken {
    is_there = not (image.is_labeled() and @place(image.id).is_finished)
    @attempt(:resume, image.id, (edit place) => { place.is_open = is_there })
    is_there
  }

  fn write(edit self, image: Image, offset: Size, bytes: [u8]) -> Written fails Broken {
    if @meets(:busy) { return :busy }
    @attempt(:write, image.id, (edit place) => {
      expect place.is_open
        and bytes == [byte_of(image.id, offset)]
        and not place.map_records(offset)
      place.blocks[offset] = :written
    })

    :stored
  }

  fn sync(edit self, image: Image) fails Broken {
    expect @place(image.id).is_open
    @attempt(:sync, image.id, (edit place) => place.turn_written_into(:synced))
  }

  fn save_map(edit self, image: Image, map: [u8]) fails Broken {
    earlier = @place(image.id)
    @attempt(:save_map, image.id, (edit place) => {
      place.map = copy map
      for block, progress in place.blocks {
        expect if place.map_records(block) {
          progress == :synced
        } else {
          not earlier.map_records(block)
        }
      }
    })
  }

  fn finish(edit self, image: Image) fails Broken {
    expect not image.is_labeled()
    expect @place(image.id).blocks.all(progress => progress == :synced)
    @attempt(:finish, image.id, (edit place) => { place.is_finished = true })
  }

  fn close(edit self, image: Image) { @place(image.id).is_open = false }

  fn read(edit self, image: Image, offset: Size, edit into: [u8]) fails Broken {
    @attempt(:read, image.id, (edit place) => {
      expect place.is_open and (offset == 0 or offset == place.read_to)
      place.read_to = offset + into.size
    })

    for i in 0..into.size { into[i] = byte_of(image.id, offset + i) }
    if @place(image.id).is_spoiled { into[0] = 0 }
  }

  fn is_name_taken(edit self, image: Image, _label: Label) -> Bool fails Broken {
    @attempt(:look, image.id, (edit place) => expect not place.is_finished)
    @place(image.id).is_name_taken
  }

  fn finish_as(edit self, image: Image, label: Label) -> Handover fails Broken {
    @attempt(:finish, image.id, (edit place) => {
      expect label == label_for(Int(image.id)) and place.blocks.all(progress => progress == :synced)
      expect place.is_finished
        or (place.read_to == block_count and not place.is_spoiled and not place.is_name_taken)
      place.is_finished = true
    })

    :handed_over
  }

  // Only a mismatch may cost a saved block.
  fn discard(edit self, image: Image, map: [u8]) fails Broken {
    @attempt(:discard, image.id, (edit place) => {
      expect place.is_spoiled and place.read_to == block_count
      place.blocks.fill(:missing)
      (place.map, place.is_spoiled, place.was_discarded) = (copy map, false, true)
    })
  }

  fn recreate(edit self, _image: Image) { panic("no place is lost in these tests") }
}

type Step =
  | blocks(Id, Block, Block)
  | poll(Id, Block)
  | wait
  | wait_for_save
  | fault(Fault)
  | remove_finished(Id)
  | check
  | spoil(Id)
  | take_or_free_name(Id)
  | crash
  | cut_power

unique type Run {
  receiver: Receiver<Ledger>,
  settings: ReceiverSettings,
  now: MonotonicTime = origin,
}

// A report has room for eight blocks, so some are cut short.
fn Run.new(max_open_images: Size) -> Run {
  settings = ReceiverSettings { report_room: 1, max_open_images, check_bytes: 4 }
  Run { receiver: Receiver.new(Ledger {}, settings), settings }
}

fn Run.take(edit self, step: Step) {
  match step {
    :blocks(id, a, b) => for block in min(a, b)..=max(a, b) {
      @deliver(block_datagram(header_of(id), block, [byte_of(u64(id), block)]))
    }
    :poll(id, from) => @deliver(poll_datagram(header_of(id), Poll { pass: 1, from }, label_for(id)))
    :wait => @wait(10ms)
    :wait_for_save => @wait(1s)
    :fault(fault) => @receiver.store.fault = fault
    :remove_finished(id) => {
      @wait(0s)  // What the receiver has already decided to say goes first.
      edit place = @receiver.store.place(u64(id))
      if place.is_finished { place = Place {} }
    }
    :check => @check()

    // It happens only once, so no image is refused for it.
    :spoil(id) => {
      edit place = @receiver.store.place(u64(id))
      if place.map_records(9) and not place.was_discarded { place.is_spoiled = true }
    }
    :take_or_free_name(id) => {
      edit place = @receiver.store.place(u64(id))
      (place.is_name_taken, place.was_name_taken) = (not place.is_name_taken, true)
    }
    :crash | :cut_power => {
      for edit place in @receiver.store.places {
        place.is_open = false
        if step == :cut_power { place.turn_written_into(:missing) }
      }

      @receiver = Receiver.new(@receiver.store, @settings)
    }
  }
}

fn header_of(id: Id) -> Header { Header { session: 1, sequence: 0, image: image_of(id) } }

fn Run.deliver(edit self, datagram: [u8]) {
  completed = @receiver.receive(datagram, @now) catch _ { return }
  if completed is some(done) { expect @receiver.store.place(done.id).is_finished }
}

fn Run.check(edit self) {
  (done, label) = (@receiver.check(@now) catch _ { none }) else return
  expect @receiver.store.place(done.id).is_finished and label == label_for(Int(done.id))
}

fn Run.wait(edit self, time: Duration) {
  end = @now + time
  var out = List<u8>()
  while @receiver.wake_at() is some(wake) and wake <= end {
    @now = max(@now, wake)
    @check()
    has_reply = @receiver.next_datagram(@now, edit out) catch _ { false }
    if has_reply { expect_true(out, @receiver.store) }
  }

  @now = end
}

fn expect_true(reply: [u8], ledger: Ledger) {
  match wire.decode_reply(reply).body {
    :complete(done) => expect ledger.place(done.id).is_finished
    :report(about, _, holes) => {
      place = ledger.place(about.id)
      var stored = Bits.filled(block_count, false)
      holes.copy_into(edit stored, 0)
      for block in holes.start..holes.end {
        expect if stored.has(block) {
          place.blocks[block] != :missing
        } else {
          not place.map_records(block)
        }
      }
    }
    :refused(about, reason) =>
      expect reason == :name_taken and ledger.place(about.id).was_name_taken
    :status(_) => {}
  }
}

// Asks about every image, and then has each one finished.
fn Run.expect_good_end(edit self) {
  @receiver.store.fault = none
  for id in 0..3 {
    for step in [Step.poll(id, 0), :wait, :blocks(id, 0, 9), :wait] { @take(step) }
  }

  // A labeled one may need a second try.
  for edit place in @receiver.store.places { place.is_name_taken = false }
  for id in [3, 3, 4, 4] {
    for step in [Step.poll(id, 0), :blocks(id, 0, 9), :poll(id, 0), :wait_for_save] { @take(step) }
  }

  expect @receiver.store.places.all(place => place.is_finished)
}

test "all that a receiver says is true of its store" (steps: List<Step>, spare_places: Id) {
  var run = Run.new(1 + spare_places)
  for step in steps { run.take(step) }
  run.expect_good_end()
}

const script: List<Step> = [
  :blocks(0, 1, 2),
  :blocks(1, 0, 4),
  :poll(0, 0),
  :wait_for_save,
  :blocks(0, 4, 8),
  :poll(0, 0),
  :blocks(1, 5, 9),
  :wait,
  :blocks(0, 0, 9),
  :wait,
]

const labeled_script: List<Step> = [
  :blocks(3, 0, 9),
  :poll(4, 0),
  :blocks(4, 0, 9),
  :spoil(3),
  :check,
  :poll(3, 0),
  :take_or_free_name(4),
  :wait,
  :blocks(3, 0, 9),
  :wait,
]

test "a receiver tells the truth wherever a call of its store fails, and whatever follows" {
  steps = each(script, labeled_script)
  var run = Run.new(each(1, 2))
  call = each(Call.all)
  fault = each(Fault.fail_before(call), :fail_after(call))
  faulty_step = each(0..steps.size)
  for at, step in steps {
    if at == faulty_step { run.take(:fault(fault)) }
    run.take(step)
    if at == faulty_step { run.take(each(Step.wait, :crash, :cut_power)) }
  }

  run.expect_good_end()
}

test "a receiver tells the truth about a finished image that's removed, however it remembers it" {
  var run = Run.new(each(1, 2))

  // With room for one image, the late answer to this poll opens the finished one again.
  if each(false, true) { run.take(:poll(0, 0)) }
  run.take(:blocks(0, 0, 9))
  if each(false, true) { run.take(:blocks(1, 0, 0)) }
  run.take(each(Step.wait, :crash))

  run.take(:remove_finished(0))
  run.take(each(Step.poll(0, 0), :blocks(0, 0, 0)))
  run.expect_good_end()
}
