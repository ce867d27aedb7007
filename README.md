# longhaul
A Stet package that moves very large files (*images*) across a fast, lossy link with a long round trip.

- The sender streams blocks at a set rate, and never waits for an acknowledgment.
- The receiver writes each block straight to its final offset. It reports the holes as ranges or as a bitmap, whichever is shorter.
- Later passes fill the holes while the next image is already on its way.
- Loss on the line is just sent again. A slow receiving disk lowers the rate.
- Each side keeps one bit for each block. The receiver saves its map, so a restart resumes.

It's meant for a link that's reserved for it and trusted: there's no congestion control, encryption or authentication.

## Try it
The demo sends your own files across a simulated link into a folder. Stop it dead partway, and run it again to see it resume on a slower disk.

    stet build demo/main.stet -o tmp/demo
    head -c 500000000 /dev/urandom > tmp/m83.fits
    tmp/demo --to tmp/archive --crash-at 1.5s tmp/m83.fits
    tmp/demo --to tmp/archive --disk 400 tmp/m83.fits

## Use it
Add it with `stet add DIR observatory/longhaul`. The package opens no socket and reads no clock. You give each side the time and carry its datagrams, as this program does with no network in between.

```stet
import observatory/longhaul { Receiver, Sender, SenderSettings }
import observatory/longhaul/memory_store { MemoryStore }

fn main() {
  picture = List.filled_by(100_000, i => u8(i % 251))
  session = u32(Random.below(1 << 32))

  var sender = Sender.new(SenderSettings { rate: 1_000_000_000 }, session)
  var receiver = Receiver.new(MemoryStore.new())
  sender.add(id: 42, size: picture.size)

  var datagram = List<u8>()
  while not sender.is_idle() {
    now = Clock.monotonic()
    while sender.next_datagram(now, edit datagram, (_, at, edit into) => read(picture, at, edit into)) {
      if receiver.receive(datagram, now) is some(image) { Console.print("stored image {image.id}") }
    }

    while receiver.next_datagram(now, edit datagram) {
      if sender.receive(datagram, now) is some(:delivered(_)) { Console.print("the sender knows") }
    }
  }
}

// For a file, this would be `file.read_at(at, edit into)`.
fn read(picture: [u8], at: Size, edit into: [u8]) -> Int {
  into.copy_from(picture[at..at + into.size])
  into.size
}
```

On a network, each side waits for a datagram or for its `wake_at()`, whichever comes first. Keep an image's source until the sender returns `:delivered`, and never use its id for other contents.

| Module | What it has |
|-|-|
| `longhaul` | `Sender`, `Receiver`, their settings and counts, and the trait `Store` for storage of your own |
| `folder_store` | `FolderStore`, which keeps images as files. It needs `may use files` below the package's entry in your package.stet |
| `memory_store` | `MemoryStore`, for tests |
| `simulation` | A lossy line, a slow disk, and a loop that runs both sides in simulated time |

The receiver learns of a slow disk in two ways. A store that queues its writes answers `:busy`. One that blocks, as `FolderStore` does, makes your socket's buffer or your own queue overflow, so pass that count to `note_overflow`. Otherwise it looks like line loss.

core/wire.stet describes the datagrams, and core/outgoing.stet the passes.

## Speed
bench/main.stet simulates 10 Gbit/s with a round trip of 200 ms and 1% loss, and sends four images of 10 GB. The last column is how fast one core ran both sides and the line, with no real disk.

| Blocks | Disk | Images arrive at | Duplicates | One core |
|-|-|-|-|-|
| 8,192 bytes | fast | 9.61 Gbit/s | 0 | 64 Gbit/s |
| 1,400 bytes | fast | 9.36 Gbit/s | 0 | 44 Gbit/s |
| 8,192 bytes | 3 Gbit/s | 2.98 Gbit/s | 0 | 40 Gbit/s |

bench/night.stet sends a whole night over the same link: two mosaics of 6.4 GB among 200 frames of 32 MB, with a restart of the receiver halfway. These are the middle of three runs on a shared machine, whose times vary by a quarter.

| `night` | Blocks | Store | Real time | Memory |
|-|-|-|-|-|
| `fast-store --whole` | 1,400 bytes | keeps up | 4.1 s | 130 MiB |
| `slow-disk --whole` | 8,192 bytes | 3 Gbit/s | 3.8 s | 122 MiB |
| `files --folder DIR` | 1,400 bytes | 60 real frames, into a `FolderStore` | 3.9 s | 125 MiB |

The simulated line itself holds 119 MiB at that rate and delay. The first two runs go about as fast as one core can move those bytes through memory, and the third is mostly system calls.

In a simulation, consecutive blocks share one write if the store sets `longest_write`, as `FolderStore` does. `Receiver.receive` always makes one write for each block.

A save writes an image's whole map, which is 15 MB for a terabyte in blocks of 8,192 bytes. For images of that size, raise `save_interval`.

## What's proved
- **Completion.** The receiver's record of an image becomes complete exactly when it has every block. With a `FolderStore`, a block is counted only once it has been written at its own offset, a stored block is never written over, and a map is saved only after a sync has succeeded. That holds for blocks that share a write too. That those calls go to the right file, and that a shared write has the right blocks' bytes in order, is only tested.
- **Reports.** A report says that a block is stored exactly when the receiver's map does, and says nothing of blocks past the point where it was cut short. Applying it changes the sender's map for no other block. That its bytes read back as the same report is only tested.
- **Restarts.** An image that's reopened counts no block that its saved map lacks. That it keeps every block that the map has, and so never asks for one again, is only tested.
- **Passes.** A pass goes past no block that's waiting to be sent.
- **The rate.** The rate that the sender chooses never exceeds the setting, and a status with no disk drops never lowers it. That datagrams really leave at that rate is only tested.
- **Bad input.** No bytes can make the readers of datagrams and saved maps panic. The sender and receiver can only panic at a few written `panic` calls, which guard their own bookkeeping, or if a counter passes 2^56.

## What's only tested
- That the receiver passes each datagram to the right image, and that `:delivered` reaches the sender only for a complete one.
- That every image arrives intact in the end, through loss, reordering, repeats, damage, outages and restarts of either side.
- That a complete file survives power cuts, crashes and failed syncs, on a simulated disk.
- That the simulation gives the same events, at the same times, as a plain one that keeps each datagram by itself and shares no writes.
- That a report takes the shorter form and fits its room, that the link stays busy, and that line loss and disk drops are counted apart.

Each datagram and saved map has a CRC-32C, which is checked at run time. There's no checksum of a whole image.
