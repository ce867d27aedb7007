# Notes

## Rules that must always hold
1. An image is called complete only when every block of it is stored, and would survive a power cut.
2. A report, even one that's cut short for space, never says that a missing block arrived.
3. After a restart, the receiver never asks for a block that its saved map records. A failed check discards an image's blocks, and so they're asked for again.
4. The image that arrives is the image that was sent, byte for byte. A damaged datagram is never written. For an unlabeled image, that relies on nobody changing its source or its `.part` file.
5. Every image gets there in the end, whatever is lost and whichever side restarts, so long as the store's calls work in the end.
6. The sender never goes faster than the rate that I set.
7. Loss on the line doesn't lower the sender's rate. A slow receiving disk does.
8. A labeled image appears under its name, or is called complete or delivered, only after its stored bytes were read back and matched its checksum. It never completes as an unlabeled one. A file that's swapped in during the rename itself can get the name, but is never called delivered.
9. Whatever name arrives, handing an image over never replaces anything, and puts nothing outside `images`. A link that's swapped in during the handover can still lead it elsewhere in the store.
10. Two images whose names differ only in their folders can both be delivered, each with its own bytes, unless one's whole name is a folder of the other's.
11. A delivered image is never replaced by a leftover file. While its receipt is kept it stays delivered, even if I move it away or copy the whole archive.
12. An image is called complete or delivered only if a file that holds all of its blocks was really handed over as that image. Where the receiver can't tell, it's fetched again, or refused if its name is taken. The one exception is an older version's receipt with none of that image's other working files beside it.
13. A kill or a power cut at any step of a handover, with nothing else disturbed, costs no saved block.

## Other rules
- The link is reserved for these transfers, so loss is taken to be noise. On a shared link, this sender would crowd others out.
- "Stored" means durable, and a block's "final place" is its offset in the file. The file is only renamed when it's complete.
- Writes aren't buffered, so a block that `receive` stores has been written when it returns. A caller with a real socket pays a system call for each block.
- A short stall counts as a slow disk, and the rate falls until the caller's buffer can hold a whole stall. A disk that stops for 20 ms each second gets under 2 of 10 Gbit/s behind a buffer of 4 MB, and the full rate behind 32 MB.
- Only a labeled image has a whole checksum. An unlabeled one is known by its 64-bit id alone, so a `.part` file whose bytes are changed, or an id that's used again for other contents of the same size, goes unnoticed.
- Rule 1 comes before rule 3. If a saved map is damaged, or its `.part` file is gone or has the wrong size, the image starts again. That goes for a map with every block too, until it has become a receipt, just after the rename. So an image whose file is moved away, touched or replaced in between, even by a copy, is fetched again, or refused if its name is taken.
- If a `.part` file is moved, replaced or cut short while it's open, that image's next save or its completion fails with `:changed`, and the image starts again.
- A sender that restarts doesn't wait to be told what's stored, so it repeats about one round trip's worth of each image that it's given again, or several round trips' of a large one with many holes. That's all of a small image, even one that was delivered.
- The rate counts each datagram's own bytes, and not the network's headers. A caller who is late may catch up by `burst`, which is 1 ms by default.
- Disk drops cut the rate by at most half in each round trip, and never below 1/256 of the setting. It climbs back when they stop.
- Loss can leave the link idle during a run of small images, since at most `max_overlap` are under way while their holes are filled. With the default, 1% loss halves the speed of images of 8 MB at 10 Gbit/s.
- A receiver serves one sender at a time. With two, the images arrive, but a slow disk may not slow both, and `lost_on_line` is wrong. That count can also be far too high after a sender restarts on a line that reorders.
- Older images go first, but images can finish in any order.
- The sender never gives up on a silent receiver. It polls until the image is canceled.
- The receiver may announce the same complete image again, as after a restart.
- A receiver refuses an image that has more than `max_blocks` blocks, or whose id it knows with another size or block size. So don't change `block_size` while an image is partly sent.
- A complete image's `.map` file stays as a receipt. Remove it to have the image fetched again. A receiver that's running notices at the next poll, which it doesn't answer.
- Working files that lie beside a receipt are ignored, and left where they are.
- If a sync failed or was interrupted, `FolderStore` copies the `.part` file before it resumes. That takes time, and free space for the whole image. An image with no room for its copy waits, and each of its datagrams fails with `:full` until you make room.
- In a simulation, a write that consecutive blocks share (up to 256 KiB for `FolderStore`) is made when the last of them has arrived. If it fails, it fails then, and all of them are asked for again.
- `FolderStore` relies on a power cut not damaging the bytes next to those being written, and on being its folder's only user. The receiving program has to lock the folder. The demo does, and waits for as long as another job has it.
- The demo trusts its sources. Without `--label`, one that's rewritten during its transfer arrives as a mix, and one that keeps its name, inode, size and time counts as the same image. One that gives no size, such as /dev/zero, arrives empty.
- The demo keeps every source open, so the limit on open files is a limit on how many it can send. Without `--label`, a file that's named twice stops it before it sends anything.

### Labeled images
- An id is refused as in use if the receiver knows it with another label or without one, or if it's labeled and comes unlabeled. That outranks "checksum mismatch", which outranks "name taken".
- Only polls carry the label. Blocks that come before it are stored, and the check waits for it.
- A block has room for just 7 bits that stand for its label. So if an id is used again with another label and the same size, there's one chance in 127 that its blocks are stored before it's refused. If they differ, the first image then fails a check.
- After a first mismatch, the image is fetched again. After a second, it's refused as "checksum mismatch", and has no `.part` file. Both are remembered until its map is removed, even if the `.part` file is lost.
- A label's folders are part of its name, so the same id with other folders is refused as in use.
- Of `a` and `a/a`, the later is refused as "name taken", in both stores.
- No part of a name begins with a dot, so `a/.b` and `a/.b/c` aren't allowed.
- A link in a folder's place counts as "name taken", wherever it leads. `images` itself is the exception: a link there is followed if it stays inside the store. With one that leads out, or a file, the receiver's call fails, and the image isn't refused.
- A name is taken if anything has the whole name, even an empty folder, or if a file, a link or anything else but a folder is where one of its folders should be. A `MemoryStore` has a folder for as long as it has an image in it.
- Missing folders are made only at the handover, after a match, and survive a power cut as the image does. None is ever removed, so a handover that's interrupted may leave empty ones.
- The receiver looks at the name when it learns the label, whether from a poll or again after a restart or a close, and at the handover. Of two images with one name, the first to pass its check gets it.
- An image that's refused as "name taken" keeps its blocks, and takes no more while it stays open. Each poll looks at the name again, and once it's free the image resumes, with a new check. To send it under another name, use another id, or remove its map and restart the receiver. Without the restart, its id may stay in use.
- A delivered image stays delivered if it's moved away, alone or with its folder, and only a new image makes that folder again. If its receipt is removed and it's still in `images`, it's refused as "name taken".
- If its `.part` file turns out to be gone or replaced at the handover, the image starts again. No call fails, unless it's removed during the rename itself.
- After a crash between the rename and the receipt, the file under the name is checked again. If it doesn't match, it's taken to be another's, and that isn't a failed check.
- Images are checked one at a time, in the order that they became ready. While one waits or is checked, a poll gets a report with no holes.
- If the store fails during a check, that check starts again after the others, and all checks pause for 250 ms. No block is asked for.
- An image whose folder can't be written is tried again for ever, and isn't refused, so the sender is told nothing. Once `max_overlap` such images are under way, they hold up all the rest.
- Moving a folder while it's still being filled can fail a handover, which is then tried again, or have the image that was just renamed into it fetched again. Such failures name the `.part` file, and not the folder.
- The image that's being checked is never closed to make room, so a `max_open_images` of 1 can then act as 2.
- An answer to an earlier `add` of a labeled image never ends a later one.
- With `--label`, the demo sends files that have the same name and contents once. Under another folder, the same file is another image.
- The demo takes `--under`'s folder as it's written, so one that's empty or ends with `/` makes names that aren't allowed.
