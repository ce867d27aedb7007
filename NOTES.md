# Notes

## Rules that must always hold
1. An image is called complete or delivered only if a file that holds all of its blocks, and would survive a power cut, was really handed over as that image. A labeled one gets its name, or is called so, only after its stored bytes were read back and matched its checksum, and it never completes as an unlabeled one. Where the receiver can't tell, the image is fetched again, or refused if its name is taken. The two exceptions are that an older version's receipt counts if it's alone, and that a file that's swapped in during the rename can get the name, though it's never called delivered.
2. A report, even one that's cut short for space, never says that a missing block arrived.
3. A restart, a kill or a power cut at any step, even of a handover, costs no block that the saved map records. Only a failed check does, or rule 1: an image starts again if its map is damaged, or if its file is gone, resized or known to be another before it has its receipt.
4. The image that arrives is the image that was sent, byte for byte. A damaged datagram is never written. For an unlabeled image, that relies on nobody changing its source or its `.part` file.
5. Every image gets there in the end, whatever is lost and whichever side restarts, so long as the store's calls work in the end.
6. The sender never goes faster than the rate that I set.
7. Loss on the line doesn't lower the sender's rate. A slow receiving disk does.
8. Whatever name arrives, handing an image over never replaces anything, and puts nothing outside `images`. A link that's swapped in during the handover can still lead it elsewhere in the store.
9. Two images whose names differ only in their folders can both be delivered, each with its own bytes, unless one's whole name is a folder of the other's. Then the later is refused as "name taken".
10. A delivered image is never replaced by a leftover file. While its receipt is kept it stays delivered, even if I move it away or copy the whole archive.

## Other rules
### Sending
- Older images go first, but images can finish in any order.
- The sender never gives up on a silent receiver. It polls until the image is canceled.
- A sender that restarts doesn't wait to be told what's stored, so it repeats about one round trip's worth of each image that it's given again, or several round trips' of a large one with many holes. That's all of a small image, even one that was delivered.
- The rate counts each datagram's own bytes, and not the network's headers. A caller who is late may catch up by `burst`, which is 1 ms by default.
- Disk drops cut the rate by at most half in each round trip, and never below 1/256 of the setting.
- A short stall counts as a slow disk. One of 20 ms each second leaves under 2 of 10 Gbit/s behind a buffer of 4 MB, and the full rate behind 32 MB.
- With two senders at once, the images arrive, but a slow disk may not slow both, and `lost_on_line` is wrong. That count can also be far too high after a sender restarts on a line that reorders.

### Receiving
- The receiver may announce the same complete image again, as after a restart.
- `receive` writes each block by itself before it returns, so a caller pays a system call for each.
- In a simulation, consecutive blocks share a write of up to the store's `longest_write`, which is 256 KiB for `FolderStore`. It's made when the last of them has arrived, and if it fails, all of them are asked for again.
- A running receiver notices that a receipt was removed at the next poll, which it doesn't answer.
- If a `.part` file is moved, replaced or cut short while it's open, that image's next save or its completion fails with `:changed`, and the image starts again. At a labeled image's handover no call fails, unless the file is removed during the rename itself.
- If a sync failed or was interrupted, `FolderStore` copies the `.part` file before it resumes. That takes time, and free space for the whole image. Until there's room, each of that image's datagrams fails with `:full`.
- `FolderStore` relies on a power cut not damaging the bytes next to those being written.

### Labels and checks
- Only polls carry the label, so a poll is up to 283 bytes. Blocks that come before the label are stored, and the check waits for it.
- A block has just 7 bits that stand for its label. So if an id is used again with another label and the same size, there's one chance in 127 that its blocks are stored before it's refused. If they differ, the first image then fails a check.
- Images are checked one at a time, in the order that they became ready. While one waits or is checked, a poll gets a report with no holes.
- If the store fails during a check, that check starts again after the others, and all checks pause for 250 ms. No block is asked for.
- The image that's being checked is never closed to make room, so a `max_open_images` of 1 can then act as 2.
- A handover that was interrupted checks its file again, under either name. If one that already has the label's name doesn't match, it's taken to be another's, and that isn't a failed check.

### Names
- The receiver looks at a name when it learns the label, again after a restart or a close, and at the handover. Of two images with one name, the first to pass its check gets it.
- An image that's refused as "name taken" takes no more blocks while it stays open. Each poll looks at the name again.
- A link in a folder's place counts as "name taken", wherever it leads. Only a link at `images` itself is followed, and only if it stays inside the store.
- `FolderStore` never removes a folder, so a handover that's interrupted may leave empty ones. Only a new image makes a folder again after it's moved away. A `MemoryStore` has a folder for as long as it has an image in it.
- An image whose folder can't be written is tried again for ever. Once `max_overlap` such images are under way, they hold up all the rest.
- Moving a folder while it's still being filled can fail a handover, which is then tried again, or have the image that was just renamed into it fetched again. Such failures name the `.part` file, and not the folder.
- On a disk that has neither hard links nor a rename that can't replace, a handover looks before it renames, and could replace a file that arrives in between.

### Older versions
- A receiver from before names had folders counts a poll that has one as damaged, so update the receiver first.
- An older version takes today's receipts for damaged maps.

### The demo
- It trusts its sources. Without `--label`, one that's rewritten during its transfer arrives as a mix, and one that keeps its name, inode, size and time counts as the same image. One that gives no size, such as /dev/zero, arrives empty.
- It keeps every source open, so the limit on open files is a limit on how many it can send.
- Without `--label`, a file that's named twice stops it before it sends anything. With it, files that have the same name and contents are sent once, and under another folder the same file is another image.
- It takes `--under`'s folder as it's written, so one that's empty or ends with `/` makes names that aren't allowed.
