# longhaul
A Stet package that moves very large files (*images*) across a fast, lossy link with a long round trip.

- The sender streams blocks at a set rate, and never waits for an acknowledgment.
- The receiver writes each block straight to its final offset. It reports the holes as ranges or as a bitmap, whichever is shorter.
- Later passes fill the holes while the next image is already on its way.
- Loss on the line is just sent again. Only a slow receiving disk lowers the rate.
- Each side keeps one bit for each block. The receiver saves its map, so a restart resumes.
- An image with a label is read back, checked against its SHA-256, and then delivered under its name.

It's meant for one sender at a time, on a link that's reserved for it and trusted: there's no congestion control, encryption or authentication.

## Try it
The demo sends your own files across a simulated link into a folder. Stop it dead partway, and run it again to see it resume on a slower disk.

    stet build demo/main.stet -o tmp/demo
    head -c 500000000 /dev/urandom > tmp/m83.fits
    tmp/demo --label --to tmp/archive --crash-at 1.5s tmp/m83.fits
    tmp/demo --label --to tmp/archive --disk 400 tmp/m83.fits

The file arrives as tmp/archive/images/m83.fits. Without `--label` it would be `ID.image`, and wouldn't be checked.

`--under FOLDER` puts a folder in front of each name, so that each night can have an m83.fits of its own. It needs `--label`. This one arrives as tmp/archive/images/2027-01-08/m83.fits:

    tmp/demo --label --under 2027-01-08 --to tmp/archive tmp/m83.fits

## Use it
Add it with `stet add DIR observatory/longhaul`. The package opens no socket and reads no clock. You give each side the time and carry its datagrams, as this program does with no network in between.

```stet
import observatory/longhaul { Label, Receiver, Sender, SenderSettings }
import observatory/longhaul/memory_store { MemoryStore }
import sha256

fn main() {
  picture = List.filled_by(100_000, i => u8(i % 251))
  session = u32(Random.below(1 << 32))

  var sender = Sender.new(SenderSettings { rate: 1_000_000_000 }, session)
  var receiver = Receiver.new(MemoryStore.new())
  sender.add(id: 42, size: picture.size, label: Label.new("m83.fits", sha256.sha256(picture)))

  var datagram = List<u8>()
  while not sender.is_idle() {
    now = Clock.monotonic()
    while sender.next_datagram(now, edit datagram, (_, at, edit into) => read(picture, at, edit into)) {
      if receiver.receive(datagram, now) is some(image) { Console.print("stored image {image.id}") }
    }

    if receiver.check(now) is some((_, label)) { Console.print("stored and checked {label.name}") }

    while receiver.next_datagram(now, edit datagram) {
      if sender.receive(datagram, now) is some(:delivered(_)) { Console.print("the sender knows") }
    }
  }
}

// For a file, this would be `file.read_at(at, edit into)`.
fn read(picture: [u8], at: Size, edit into: [u8]) -> Int {
  into.copy_from(picture[at..at + into.size])
  into.size
}
```

On a network, each side waits for a datagram or for its `wake_at()`, whichever comes first. Keep an image's source until the sender returns `:delivered`, and never use its id for other contents.

| Module | What it has |
|-|-|
| `longhaul` | `Sender`, `Receiver`, their settings and counts, `Label`, and the trait `Store` for storage of your own |
| `folder_store` | `FolderStore`, which keeps images as files. It needs `may use files` below the package's entry in your package.stet |
| `memory_store` | `MemoryStore`, for tests |
| `simulation` | A lossy line, a slow disk, and a loop that runs both sides in simulated time |

**Only one receiver may use a folder at a time,** and your program has to see to that, since a package can't call `io.lock`. The demo does it like this. A second job waits its turn, and the lock ends with the process, even if that's killed.

```stet
io.make_folders(folder)
_lock = io.lock(folder)  // It's held to the end of this block, so use the receiver in here.
var receiver = Receiver.new(FolderStore.new(grants.writable(folder)))
```

On NFS or SMB, that may only keep out receivers on the same machine, so lock a file of your own there. Without a lock, two receivers can undo each other's maps and receipts, and an unlabeled image can arrive with holes.

The receiver learns of a slow disk in two ways. A store that queues its writes answers `:busy`. One that blocks, as `FolderStore` does, makes your socket's buffer or your own queue overflow, so pass that count to `note_overflow`. Otherwise it looks like line loss. Make that buffer large enough for all that arrives during a sync, or the rate falls until it is.

core/wire.stet describes the datagrams, and core/outgoing.stet the passes.

## Labels
A label is optional, and has a name and the SHA-256 of the contents. Only polls carry the label, so blocks are no longer, and a poll is up to 283 bytes.

A name is a file's name, with any number of folders in front that are each followed by `/`, as in `2027-01-08/r/m83.fits`. A file's or a folder's name is one or more ASCII letters, digits and `. _ - + :`, and doesn't begin with a dot. The whole name has at most 200 characters, counting each `/`. So it can't begin or end with `/`, have two together, or have `..` as a folder. `Label.new` fails with any other name. A receiver from before folders counts a poll that has one as damaged, so update the receiver first.

`receive` returns an unlabeled image when it's complete, and `check` returns a labeled one with its label. **If labeled images may arrive, call `check` each time that you wake,** or they never complete and `wake_at()` stays in the past. Each call reads back at most `check_bytes`, which is 1 MiB by default, so pass on all the datagrams that are waiting before you make the next. A simulation calls it for you, and has the event `checked`.

| What the check finds | What happens |
|-|-|
| A match | The image gets its name, which in a `FolderStore` is `images/NAME`, and then the sender is told. Missing folders are made now. After that you may move it away, or its whole folder |
| A first mismatch | Its blocks are discarded, and it's fetched again. `failed_checks` counts each mismatch |
| A second | Its blocks are discarded, and it's refused with `:checksum_mismatch` until you remove `ID.map` |
| Something else has the whole name, or a file or a link is in the place of one of its folders | It's refused with `:name_taken`, and keeps its blocks. Free the name and add it again |

A store of your own needs five more operations, which store.stet describes: `read`, `is_name_taken`, `finish_as`, `discard` and `recreate`. They're only called for labeled images, whose names may have folders, which `Label.folders` lists. Its `resume` also has to return false for a labeled image that it has handed over. If it can't tell whether an interrupted handover got as far as the name, its `finish_as` can answer `:in_doubt` to have that file checked.

## Receipts
A `FolderStore` turns `ID.map` into a receipt once it has renamed the image's own file and seen it under its name. Only then is the image complete or delivered. While you keep the receipt, the image stays delivered and untouched, even if you move it away, copy the whole archive, or earlier files of its transfer turn up beside it.

Without a receipt, an interrupted handover is finished if its file is still there, under either name, and that costs no saved block. A labeled one is checked again first. Where the receiver can't tell, the image is fetched again, or refused if its name is taken. These are the limits:

- **An older version's receipt may be false.** That version saved the same map before the rename as it kept afterward. Such a map counts as a receipt if no `ID.part`, `ID.sync` or `ID.finish` lies beside it, so it does too if a handover failed and you cleared those out. Beside a leftover it doesn't count, so remove leftovers from such an archive only where you know that you have the image. An older version takes today's receipts for damaged maps.
- **A file that's swapped in at the very last instant can get the name.** That's between the last look at `ID.part` and the rename, which syncs the file first. It's never called delivered, and the image starts again. An unlabeled image then replaces it, and a labeled one is refused as "name taken" until you remove it.
- **An image that's moved before it has its receipt is fetched again,** so you may get it twice. A program that empties the folder should wait until `receive` or `check` has returned the image, and not take each file the moment that it appears.
- **An unlabeled image has no checksum.** After a restart, its handover knows its file by the inode, the size and the time of the last write. Earlier in its transfer, only the size is compared.

## Speed
bench/main.stet simulates 10 Gbit/s with a round trip of 200 ms and 1% loss, and sends four images of 10 GB. The last column is how fast one core ran both sides and the line, with no real disk.

| Blocks | Disk | Images arrive at | Duplicates | One core |
|-|-|-|-|-|
| 8,192 bytes | fast | 9.61 Gbit/s | 0 | 64 Gbit/s |
| 1,400 bytes | fast | 9.36 Gbit/s | 0 | 44 Gbit/s |
| 8,192 bytes | 3 Gbit/s | 2.98 Gbit/s | 0 | 40 Gbit/s |

Small images need a higher `max_overlap` to keep a lossy link busy. With the default, 500 images of 8 MB arrive at 4.5 Gbit/s.

bench/night.stet sends a whole night over the same link: two mosaics of 6.4 GB among 200 frames of 32 MB, with a restart of the receiver halfway. These are the middle of three runs on a shared machine, whose times vary by a quarter.

| `night` | Blocks | Store | Real time | Memory |
|-|-|-|-|-|
| `fast-store --whole` | 1,400 bytes | keeps up | 4.1 s | 130 MiB |
| `slow-disk --whole` | 8,192 bytes | 3 Gbit/s | 3.8 s | 122 MiB |
| `files --folder DIR` | 1,400 bytes | 60 real frames, into a `FolderStore` | 3.9 s | 125 MiB |

The simulated line itself holds 119 MiB at that rate and delay. The first two runs go about as fast as one core can move those bytes through memory, and the third is mostly system calls. Jitter makes a simulation much slower: 10 GB takes 2 s with none, 19 s with 5 ms and 130 s with 50 ms.

In a simulation, consecutive blocks share one write if the store sets `longest_write`, as `FolderStore` does. `Receiver.receive` always makes one write for each block.

A save writes an image's whole map, which is 15 MB for a terabyte in blocks of 8,192 bytes. For images of that size, raise `save_interval`.

A check costs a second read of the image, and its SHA-256. bench/check.stet checked a file of 4 GB in a real folder in 3.5 s, which is 9 Gbit/s, or 0.9 ms for each call of `check`. That's the middle of three runs, on a core with SHA instructions and with the file still in the system's cache. A disk that has to be read adds its own time. That time is taken from the receiver's thread, so one core can't both receive and check a steady 10 Gbit/s. The sending program reads the image once more as well, to make its label.

## What's proved
These hold for every call of the sender and the receiver, whatever bytes arrive. What they say of a store's calls is proved with a `FolderStore`, in proved.stet.

The proofs cover what the receiver records, which file operations it asks for and what it has seen of their results. They have no model of the disk, so that a delivered image's bytes are really in the folder is only tested.

- **Completion.** `Receiver.receive` returns an image only when it's unlabeled and a saved map records every block, and completes such an image as soon as it has them all. The receiver sends `complete` only for an image that `receive` or `check` has returned. `Sender.receive` returns `:delivered` exactly when it gets that word, in its own session, for an image that's under way. For a labeled image, it ignores an answer to an earlier `add`.
- **Refusals.** `receive` refuses an image only if it has too many blocks, if its id is in use for another image or label, or if the receiver has noted two mismatches or a taken name for it. That those notes are right, and what `check` refuses, is only tested.
- **Checks.** `check` returns an image only after a match, in this run or in an earlier one that its saved map records. A match means that it read back as many bytes as the image has, and their SHA-256 is the label's. Only then does it ask the store to name the image, or record a match, and a file that's in doubt has to match in this run. It finds a mismatch only if there is one. `receive` and `next_datagram` never read an image back or give it a label's name, and the code that completes unlabeled images never renames a labeled one. That the bytes are read in order from the whole file is only tested.
- **Names.** Wherever a label came from, no part of its name is empty or begins with a dot, and it has only visible ASCII and no backslash. The rest of the rule for names, and that good ones are accepted, is only tested.
- **Handovers.** `FolderStore` renames a labeled image only to `images/` and its whole name, durably, and with the call that can't replace anything. On a disk that has neither that call nor hard links, Stet looks before it renames, and could replace a file that arrives in between. `MemoryStore` never replaces an image.
- **Receipts.** `FolderStore` says that an image is handed over only if it has found or saved its receipt. A handover saves one only if its latest look at the image's name found a file of the right size and the expected identity. `save_map` never saves a map that could pass for a receipt, and an older version's counts only without a working file beside it. A handover that finds a receipt renames, removes and makes nothing. That the expected identity is the one of the file that has the blocks, and that nothing else disturbs a receipt, is only tested.
- **Folders.** A handover makes a folder or renames only after it has seen that each of the name's folders is missing or is a real folder, and not a link. It makes each of them durable before it renames. A link is still followed if it's `images` itself or is swapped in during the handover, though never out of the store's own folder. That no folder is made before the handover is only tested.
- **Reports.** Read from its bytes, a report says that a block is stored exactly when the receiver has it, and says nothing past the point where it was cut short. The sender applies it to that image alone, and only to the blocks that it covers. That polls get answers is only tested.
- **Restarts.** A saved map reads back from its bytes, with its label and mismatches, which an image keeps even if its file is gone. `receive` and `next_datagram` open an image with the map that the store gives for it. It keeps every block that the map records, and no report asks for one, unless its file is gone, has the wrong size or isn't the one whose handover began, it has had two mismatches, or a check discards them. A check does that only after a mismatch, or if the file is lost. That the folder gives back the last map that was saved, and that `check` reopens an image with its map, is only tested.
- **Contents.** A block's datagram carries the bytes at that block's place in its source, which is proved with a source in memory. The receiver writes just those bytes, at that offset of the file that it opened for that image. It counts a block only once it's written or if a saved map records it, and never writes over one that it counts. A datagram whose CRC-32C is wrong never reaches the store.
- **Shared writes.** In a simulation, a write that blocks share puts each one's bytes at its own place, and counts no other block. When that write is made is only tested.
- **The order of file operations.** An old map is removed, durably, before a new image's file is made. When blocks are discarded, the map is replaced before the file is removed. Except in a check or a discard, a map is saved only after its image's sync has succeeded. The code that completes an unlabeled image renames its file only when it has every block. After a failed save, the receiver forgets what it had in memory for that image. That nothing else renames a file or removes a delivered one, and that this order is enough to survive a power cut, is only tested.
- **Passes.** The sender sends only blocks that are still to go in the current pass, and skips none of them. It keeps each image until its `Outcome` or a `cancel`, and chooses the oldest one that has work. Its `wake_at` is exactly when the next datagram is due, and after any report an image still has a block to send or a poll to repeat.
- **The rate.** From one datagram up to any later one, the sender sends no more than the setting allows for the time between them, plus `burst` and one microsecond. That goes by the times that you give it, short of `distant_future()`.
- **Loss and the disk.** The rate falls only when the receiver says that its disk dropped blocks. The receiver counts a drop for a block that arrived and wasn't stored, unless its image is refused, and never for a lost or damaged one. That `note_overflow` counts too, and that the rate settles at the disk's and climbs back, is only tested.
- **Bad input.** No bytes can make the readers of datagrams and saved maps panic. The sender and receiver can only panic at a few written `panic` calls, which guard their own bookkeeping and a store's contract, or if a counter passes 2^56. Running out of memory isn't ruled out: the default `max_blocks` allows a map of 512 MiB for each open image.

## What else is only tested
- That every image arrives intact in the end, through loss, reordering, repeats, damage, outages and restarts of either side.
- That all the receiver says is true of what a store really holds, over whole runs in which any of the store's calls may fail.
- That an image starts again if its file is moved, removed or cut short before its rename, or if its receipt is removed afterward.
- That nothing is falsely delivered, wherever a transfer is killed, whichever of its files are removed, whatever takes their inodes and however late one is swapped. And that a delivered image stays so beside any of its earlier files.
- That an older version's folders resume, and that two jobs that lock the folder both deliver their image.
- That a labeled image is delivered under its name through a power cut at any step, that mismatches are counted and refused as above, and that a verdict names the right poll.
- That names that differ only in their folders are all delivered, and that both stores refuse the same names as taken.
- That a call of `check` keeps to `check_bytes`, and that `wake_at` covers the checking that's left.
- That maps are saved within `save_interval`, and before an image is closed to make room.
- That the simulation gives the same events, at the same times, as a plain one that keeps each datagram by itself and shares no writes.
- That a report takes the shorter form and fits its room, that large images keep the link busy, and that the counts in the stats are right. NOTES.md says when `lost_on_line` isn't.

Each datagram and saved map has a CRC-32C, which is checked at run time, so damage that leaves it right goes unnoticed. Only a labeled image has a checksum of the whole. It's of what the store gives back, which may come from the system's cache, and it can't notice a change to bytes that it has already read. A store of your own has to do what store.stet says, and nothing checks that.
