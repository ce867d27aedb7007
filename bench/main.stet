// Times the package on a night's worth of made-up images, over a 10 Gbit/s link with a round trip
// of 200 ms.
import cli
import longhaul { BlockSize, Receiver, Sender, SenderSettings }
import simulation { Chance, LineSettings, Simulation, SlowDisk }
import ./made_up { CheckingStore, read_stamp }

// Sends made-up images across a simulated link, and says how long it took.
data Options {
  images: Count = 4,
  megabytes: Count = 10_000,  // the size of each image
  block_size: BlockSize = 8192,
  loss: Chance = 0.01,
  disk: Count = 20_000,  // the receiving disk's speed, in Mbit/s
} where block_size >= 8, loss < 1.0

Options is cli.Cli

type Count = Int where 1 <= it <= 1_000_000_000

const rate = 10_000_000_000

fn main() -> u8 {
  options = cli.read<Options>("bench") catch e { return cli.report(e) }

  var sender = Sender.new(SenderSettings { rate, block_size: options.block_size }, 1)
  for id in 0..options.images { sender.add(u64(id), options.megabytes * 1_000_000) }
  receiver = Receiver.new(SlowDisk.new(CheckingStore.new(), options.disk * 1_000_000))
  var run = Simulation.new(sender, receiver, LineSettings { loss: options.loss })

  start = Clock.monotonic()
  while run.next_event(forever, read_stamp) is not none {}
  seconds = (Clock.monotonic() - start).float_seconds()

  gigabits = F64(options.images) * F64(options.megabytes) * 0.008
  link_seconds = run.elapsed.float_seconds()
  busy = 800.0 * F64(run.forward.bytes_sent) / (F64(rate) * link_seconds)
  (sent, got) = (run.sender.stats, run.receiver.stats())

  Console.print(
    "link: {link_seconds.to_fixed(1)} s, {(gigabits / link_seconds).to_fixed(2)} Gbit/s of images, busy {busy.to_fixed(0)}%"
  )
  Console.print(
    "blocks: {got.blocks_stored} stored, {got.lost_on_line} lost, {got.dropped_for_disk} dropped, {got.duplicates} duplicates"
  )
  Console.print(
    "replies: {got.range_reports} lists of ranges, {got.bitmap_reports} bitmaps, {run.back.bytes_sent} bytes"
  )
  Console.print(
    "real time: {seconds.to_fixed(1)} s, {(gigabits / seconds).to_fixed(1)} Gbit/s, {(1e9 * seconds / F64(sent.blocks_sent)).to_fixed(0)} ns a block"
  )
  0
}
