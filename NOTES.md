# Notes

## Open questions
- Is the link reserved for these transfers? SPEC.md separates line loss from a slow disk, so I took loss to be noise. On a shared link, this sender would crowd others out.
- SPEC.md doesn't say how an image is named. It has a 64-bit id that the caller chooses, and no file name crosses the link. An id that's used again for other contents of the same size can't be detected.
- I took "stored" to mean durable, and a block's "final place" to be its offset in the file. The file is only renamed from `ID.part` to `ID.image` when it's complete.
- SPEC.md has each block written "straight to its final place". I took that to rule out a write buffer in `FolderStore`, so a block that `receive` stores has been written when it returns. Only a simulation joins consecutive blocks into one write. A caller with a real socket pays a system call for each block, which at 1,400 bytes and 10 Gbit/s is one every 1.2 microseconds. May `FolderStore` buffer them?
- Should a whole image have a checksum? It has none, so a `.part` file whose bytes are changed, and whose size isn't, is delivered as if it were right. One would cost a second read of each image at both ends.
- Should a short stall count as a slow disk? It does, and the rate falls until the caller's buffer can hold a whole stall. A disk that keeps up with 10 Gbit/s but stops for 20 ms each second, as for a sync, gets under 2 Gbit/s behind a buffer of 4 MB, and the full rate behind 32 MB. The alternative is to put up with a few percent of drops.
- If there's no room to copy a `.part` file after a sync that failed or was interrupted, should its image start again? At present each of its datagrams fails with `:full` until you make room. Starting again would need no more room, but would break rule 3.
- Should `FolderStore` lock its folder? Two receivers in one folder discard each other's files, and fail. A package can use `io.File.lock` only if it's trusted with all of a program's rights, so I left that to the program.

## Rules that must always hold
1. An image is called complete only when every block of it is stored, and would survive a power cut.
2. A report, even one that's cut short for space, never says that a missing block arrived.
3. After a restart, the receiver never asks for a block that its saved map records.
4. The image that arrives is the image that was sent, byte for byte. A damaged datagram is never written.
5. Every image gets there in the end, whatever is lost and whichever side restarts.
6. The sender never goes faster than the rate that I set.
7. Loss on the line doesn't slow the transfer down. A slow receiving disk does.

## Other rules
- Rule 1 comes before rule 3. If a saved map is damaged, or its `.part` file is gone or has the wrong size, the image starts again. That goes for a map with every block too, until the file has been renamed. So an image whose file is moved away or replaced, even by a copy, between a crash at its rename and the next poll is fetched again.
- If a `.part` file is moved, replaced or cut short while it's open, that image's next save or its completion fails with `:changed`, and the image starts again.
- A sender that restarts doesn't wait to be told what's stored, so it repeats up to about one round trip's worth of each image that it's given again. That's all of a small image, even one that was delivered.
- The rate counts each datagram's own bytes, and not the network's headers. A caller who is late may catch up by `burst`, which is 1 ms by default.
- Disk drops cut the rate by at most half in each round trip, and never below 1/256 of the setting. It climbs back when they stop.
- Older images go first, but images can finish in any order.
- The sender never gives up on a silent receiver. It polls until the image is canceled.
- The receiver may announce the same complete image again, as after a restart.
- A receiver refuses an image that has more than `max_blocks` blocks, or whose id it knows with another size or block size. So don't change `block_size` while an image is partly sent.
- A complete image's `.map` file stays as a receipt. Remove it to have the image fetched again. A receiver that's running notices at the next poll, which it doesn't answer.
- If a sync failed or was interrupted, `FolderStore` copies the `.part` file before it resumes. That takes time, and free space for the whole image.
- In a simulation, a write that consecutive blocks share (up to 256 KiB for `FolderStore`) is made when the last of them has arrived. If it fails, it fails then, and all of them are asked for again.
- `FolderStore` relies on a power cut not damaging the bytes next to those being written, and on being its folder's only user. It takes no lock.
