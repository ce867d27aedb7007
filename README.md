# longhaul
longhaul is a Stet package that moves very large files, such as a night's telescope images, across a fast, lossy link with a long round trip. It sends at a rate that you set without waiting for answers, and it resumes after either side restarts.

It's meant for one sender at a time, on a link that's reserved for it and trusted. It has no encryption, authentication or congestion control, so on a shared link it would crowd others out. NOTES.md has the rules that always hold, and the finer limits.

## How it works
Each file is called an *image*, and has an id that you choose. The sender cuts it into *blocks*, and puts each in one datagram. The receiver writes each block straight to its final offset in a *store*, which is usually a folder.

The sender goes through an image in *passes*. Each pass begins with a *poll*, which asks what's missing. The receiver answers with *reports*, which list the holes as ranges or as a bitmap, whichever is shorter. Later passes fill those holes while the next image is already on its way. Blocks that the line loses are just sent again, and only a slow receiving disk lowers the rate.

The receiver keeps a *map* of each image, with one bit for each block. It saves that map about once a second, so a restart only costs the blocks that came since.

An image may have a *label*, which is a name and the SHA-256 of its contents. When a labeled image has all its blocks, the receiver *checks* it, by reading it back and comparing its SHA-256. If that doesn't match, the image is fetched once more.

The last step is the *handover*, in which the store gives the image's file its final name, and then turns its map into a *receipt*. Only then is the image *complete*. It's *delivered* when the sender hears so.

## Try it
The demo sends your own files across a simulated link into a folder. Run these commands in this package's folder. The first run stops dead partway, and exits with 1. The second resumes it on a slower disk.

    mkdir -p tmp
    stet build demo/main.stet -o tmp/demo
    head -c 500000000 /dev/urandom > tmp/m83.fits
    tmp/demo --label --to tmp/archive --crash-at 1.5s tmp/m83.fits
    tmp/demo --label --to tmp/archive --disk 400 tmp/m83.fits

The file arrives as tmp/archive/images/m83.fits. Without `--label` it would be `ID.image`, and wouldn't be checked.

With `--label`, you can add `--under FOLDER` to put a folder in front of each name. This one arrives as tmp/archive/images/2027-01-08/m83.fits:

    tmp/demo --label --under 2027-01-08 --to tmp/archive tmp/m83.fits

## Use it in a program
Add it with `stet add DIR observatory/longhaul`, where DIR is this folder. The package opens no socket and reads no clock. You give each side the time and carry its datagrams, as this program does with no network in between.

```stet
import observatory/longhaul { Label, Receiver, Sender, SenderSettings }
import observatory/longhaul/memory_store { MemoryStore }
import sha256

fn main() {
  picture = List.filled_by(100_000, i => u8(i % 251))
  session = u32(Random.below(1 << 32))

  var sender = Sender.new(SenderSettings { rate: 1_000_000_000 }, session)
  var receiver = Receiver.new(MemoryStore.new())
  sender.add(id: 42, size: picture.size, label: Label.new("m83.fits", sha256.sha256(picture)))

  var datagram = List<u8>()
  while not sender.is_idle() {
    now = Clock.monotonic()
    while sender.next_datagram(now, edit datagram, (_, at, edit into) => read(picture, at, edit into)) {
      if receiver.receive(datagram, now) is some(image) { Console.print("stored image {image.id}") }
    }

    if receiver.check(now) is some((_, label)) { Console.print("stored and checked {label.name}") }

    while receiver.next_datagram(now, edit datagram) {
      if sender.receive(datagram, now) is some(:delivered(_)) { Console.print("the sender knows") }
    }
  }
}

// For a file, this would be `file.read_at(at, edit into)`.
fn read(picture: [u8], at: Size, edit into: [u8]) -> Int {
  into.copy_from(picture[at..at + into.size])
  into.size
}
```

It prints "stored and checked m83.fits" and then "the sender knows". A real program also has these duties:

- **Wait for a datagram or for `wake_at()`** on each side, whichever comes first.
- **Keep an image's source until the sender returns `:delivered`,** and never use its id for other contents.
- **Call `check` each time that the receiver wakes,** or labeled images never complete and `wake_at()` stays in the past. Each call reads back up to `check_bytes`, which is 1 MiB by default, so pass on all the datagrams that are waiting before the next call. A simulation calls it for you.
- **Tell the receiver when its disk falls behind.** A store that queues its writes answers `:busy`. One that blocks, as `FolderStore` does, makes your socket's buffer overflow, so pass that count to `note_overflow`, or it looks like line loss. Make that buffer large enough for all that arrives during a sync, or the rate falls until it is.
- **Lock the folder,** since only one receiver may use it at a time, and a package can't call `io.lock`. Without a lock, two receivers can undo each other's maps and receipts, and an unlabeled image can arrive with holes.

The demo locks like this. A second job waits its turn for as long as it takes, and the lock ends with the process, even if that's killed. On NFS or SMB it may only keep out receivers on the same machine, so lock a file of your own there.

```stet
io.make_folders(folder)
_lock = io.lock(folder)  // It's held to the end of this block, so use the receiver in here.
var receiver = Receiver.new(FolderStore.new(grants.writable(folder)))
```

A label's name may have folders, as in `2027-01-08/r/m83.fits`, and has at most 200 characters in all. Each part between its slashes is one or more ASCII letters, digits and `. _ - + :`, and doesn't begin with a dot. `Label.new` fails with any other name.

| Module | What it has |
|-|-|
| `longhaul` | `Sender`, `Receiver`, their settings and counts, `Label`, and the trait `Store` for storage of your own |
| `folder_store` | `FolderStore`, which keeps images as files. It needs `may use files` below the package's entry in your package.stet |
| `memory_store` | `MemoryStore`, for tests |
| `simulation` | A lossy line, a slow disk, and a loop that runs both sides in simulated time |

store.stet says what a store of your own has to do, core/wire.stet describes the datagrams, and core/outgoing.stet describes the passes.

## Looking after the folder
### Its files
| File | What it is |
|-|-|
| `ID.part` | An image that's still arriving |
| `ID.image` | An unlabeled image that has been handed over |
| `images/NAME` | A labeled image that has been handed over. Its folders are made at the handover |
| `ID.map` | The saved map, and after the handover the receipt. Remove it to have the image fetched again |
| `ID.sync` | An empty file that's there from the start of a sync until that succeeds |
| `ID.finish` | A note that older versions kept during a handover |

### When you may move an image
You may move or remove an image, or its whole folder, once `receive` or `check` has returned it, or the demo has said that it arrived. Don't take a file the moment that it appears. If it's moved, touched or replaced before it has its receipt, it's fetched again or refused, so you may get it twice.

While you keep the receipt, the image stays delivered and untouched, even if you copy the whole archive. Working files that lie beside a receipt are ignored, and left where they are.

### What to do about a refusal
The sender returns `:refused` with one of these reasons, and forgets the image. Mend the cause, and then add the image again. If more than one of the last three applies, you get the earliest.

| Reason | What it means | What to do |
|-|-|-|
| `:too_many_blocks` | The image has more blocks than the receiver's `max_blocks`. | Raise that setting, or the sender's `block_size`. |
| `:id_in_use` | The receiver knows the id with another size, block size or label. Other folders make another label, and so does adding or dropping one. | Send it as you did before, so don't change `block_size` partway. Or use another id, or remove `ID.map` and restart the receiver. |
| `:checksum_mismatch` | The image failed two checks, and its blocks were discarded. `failed_checks` counts each one. | See that the source matches its label, and remove `ID.map`. |
| `:name_taken` | Something has the whole name, even an empty folder, or this same image if its receipt is gone or damaged. Or a file, a link or anything else is where one of its folders should be. | Move that away. The image keeps its blocks, and is checked again. To send it under another name, see `:id_in_use`. |

Trouble with the disk isn't a refusal. The receiver's call fails, the sender is told nothing, and the image is tried again until you've mended it. The demo just stops with an error, so run it again. Such trouble includes a full disk, a folder that can't be written, and an `images` that's a file or a link out of the store's folder.

### Where a file can be wrong
- **An unlabeled image has no checksum.** Nobody notices if its source or its `.part` file is changed, or if its id is used again for other contents of the same size. After a restart, its file is known only by its size, and during its handover also by its inode and the time of its last write.
- **A file that's swapped in at the very last instant can get the name.** That's between the last look at `ID.part` and the rename, which syncs the file first. It's never called delivered, and the image starts again. An unlabeled image then replaces it, and a labeled one is refused until you remove it.
- **An older version's receipt may be false,** since that version saved the same map before the rename as it kept afterward. Such a map counts as a receipt just when no `ID.part`, `ID.sync` or `ID.finish` lies beside it. So remove those from an older archive only where you know that you have the image.

## Speed
bench/main.stet simulates 10 Gbit/s with a round trip of 200 ms and 1% loss, and sends four images of 10 GB. The last column is how fast one core ran both sides and the line, with no real disk.

| Blocks | Disk | Images arrive at | Duplicates | One core |
|-|-|-|-|-|
| 8,192 bytes | fast | 9.61 Gbit/s | 0 | 64 Gbit/s |
| 1,400 bytes | fast | 9.36 Gbit/s | 0 | 44 Gbit/s |
| 8,192 bytes | 3 Gbit/s | 2.98 Gbit/s | 0 | 40 Gbit/s |

- Small images need a higher `max_overlap` to keep a lossy link busy, since only that many are under way at once. With the default, 500 images of 8 MB arrive at 4.5 Gbit/s.
- A save writes an image's whole map, which is 15 MB for a terabyte in blocks of 8,192 bytes. For images of that size, raise `save_interval`.
- A check reads the image again on the receiver's thread, so one core can't both receive and check a steady 10 Gbit/s. bench/check.stet checked 4 GB at 9 Gbit/s, or 0.9 ms a call, with SHA instructions and the file still in the system's cache. The sending program also reads the image once more, to make its label.
- bench/night.stet simulates a whole night of 19 GB, with a restart, in about 4 s and 130 MiB, of which the line holds 119 MiB. Jitter makes a simulation much slower: 10 GB takes 2 s with none, 19 s with 5 ms and 130 s with 50 ms.

## What's proved
`stet prove` shows that these hold for every call of the sender and the receiver, whatever bytes arrive. What they say about files is proved with a `FolderStore`, in proved.stet, and covers which operations it asks for and what it has seen of their results.

- **Completion.** An image is complete only when a saved map records every block, and an unlabeled one is complete as soon as it has them all. The receiver only says so of an image that `receive` or `check` has returned. The sender returns `:delivered` exactly when it gets that word, in its own session, for an image that's under way. For a labeled image, it ignores an answer to an earlier `add`.
- **Contents.** A block's datagram carries the bytes at that block's place in a source that's in memory. The receiver writes just those bytes, at that offset of that image's file, even where a simulation has blocks share a write. It counts a block only once it's written or if a saved map records it, and never writes over one that it counts. A datagram whose CRC-32C is wrong never reaches the store.
- **Reports.** A report says that a block is stored exactly when the receiver has it, and says nothing past the point where it was cut short. The sender applies it only to the blocks that it covers, in that image alone.
- **Restarts.** A saved map reads back as it was written, and an image keeps its label and mismatches even if its file is gone. `receive` and `next_datagram` open an image with the map that the store gives for it. No report asks for a block that this map records, unless the image's file is gone, has the wrong size or isn't the one whose handover began, or the image has failed a check.
- **Checks.** A labeled image is handed over or returned only after as many bytes as it has were read back, and had its label's SHA-256. A match that an earlier run saved counts too, unless the store has doubts about the file. A check finds a mismatch only if there is one. `receive` and `next_datagram` never read an image back or give it a label's name, and a labeled image never completes as an unlabeled one.
- **Refusals.** `receive` refuses an image only if it has too many blocks, if its id is in use, or if the receiver has noted two mismatches or a taken name for it.
- **Names.** No part of a label's name is empty or begins with a dot, and it has only visible ASCII and no backslash.
- **Handovers.** `FolderStore` renames a labeled image only to its name inside `images`, durably, and with the call that can't replace anything. It has first seen that each of the name's folders is missing or is a real folder, and has made each one durable. The code that completes an unlabeled image renames it only when it has every block. `MemoryStore` never replaces a labeled image.
- **Receipts.** `FolderStore` says that an image is handed over only if it has found or saved its receipt. A handover saves one only if its latest look at the name found a file with the right size, and the inode and time that it expected. One that finds a receipt renames, removes and makes nothing. `save_map` never saves a map that could pass for a receipt, and an older version's counts only without a working file beside it.
- **The order of file operations.** An old map is removed, durably, before a new image's file is made. When blocks are discarded, the map is replaced before the file is removed. Except in a check or a discard, a map is saved only after its image's sync has succeeded. After a failed save, the receiver forgets what it had in memory for that image.
- **Passes.** The sender sends only the blocks that are still to go in the current pass, and skips none. It chooses the oldest image that has work, and keeps each until it's delivered, refused or canceled. Its `wake_at` is exactly when the next datagram is due, and after any report an image still has a block to send or a poll to repeat.
- **The rate.** Between any two datagrams, the sender sends no more than its rate allows for that time, plus `burst` and one microsecond. That goes by the times that you give it, short of `distant_future()`.
- **Loss and the disk.** The rate falls only when the receiver says that its disk dropped blocks. The receiver counts a drop for a block that arrived and wasn't stored, unless its image is refused, and never for a lost or damaged one.
- **Bad input.** No bytes can make the readers of datagrams and saved maps panic. The sender and receiver can only panic at a few written `panic` calls, which guard their own bookkeeping and a store's contract, or if a counter passes 2^56.

## What's only tested
The proofs have no model of the disk, and each is about one call. `stet test --scripts` tries the rest.

- **Whole transfers.** Every image arrives intact in the end, through loss, reordering, repeats, damage, outages and restarts of either side. All that the receiver says is true of what its store really holds, even when the store's calls fail. Two jobs that lock one folder both deliver their image.
- **Power cuts.** A power cut at any step loses no saved block and no delivered image. Maps are saved within `save_interval` and before an image is closed to make room, the folder gives back the last one, and `check` reopens an image with it. An older version's folders resume.
- **Disturbed files.** A delivered image's bytes are really in the folder, wherever a transfer is killed, whichever of its files are removed, whatever takes their inodes and however late one is swapped. An image starts again if its file is lost before its rename, or its receipt afterward. Nothing but a handover renames an image, and nothing disturbs a delivered one or its receipt.
- **Checks.** A check reads the whole file in order, within `check_bytes` at a time, and `wake_at` covers what's left. Mismatches and taken names are noted and refused as above, and each verdict names the right poll.
- **Names.** Just the names that are described above are allowed. Names that differ only in their folders are all delivered, both stores refuse the same ones as taken, and no folder is made before its handover.
- **Reports and the rate.** Polls get answers, and a report takes the shorter form and fits its room. Large images keep the link busy. The rate settles at a slow disk's and climbs back, and `note_overflow` counts as the disk's drops. The stats are right, but for the limit that NOTES.md gives for `lost_on_line`.
- **The simulation.** It gives the same events, at the same times, as a plain one that shares no writes.

## What nothing checks
Damage that leaves a datagram's or a map's CRC-32C right goes unnoticed, unless a label's check finds it. That check sees what the store gives back, which may come from the system's cache, and misses a change to bytes that it has already read. Running out of memory isn't ruled out, since the default `max_blocks` allows a map of 512 MiB for each open image. Nothing checks that a store of your own does what store.stet says.
