# Reviews
Bugs 1 to 4 and 6 are fixed. The rest of what's raised here stays as it is, by the owner's decision, and README.md or NOTES.md gives each limit.

## 2027-01-08, at f40d4b4
I read the library and the demo, and ran the demo and callers of my own against real folders on ext4 and tmpfs. Bugs 1 to 4 each call an image delivered when the archive doesn't have it. README.md says to keep a source only until then, so the image may be lost for good. Its receipt stays, so sending it again doesn't help.

Below, `demo` is demo/main.stet built, and each case starts without `t`. The files hold random bytes: n1/bias.fits and n2/bias.fits have 300,000 each, and b.fits has 3,000,000. `strace` only picks the moment of a crash or a pause.

### Bugs
**1. Another image's file is taken for one that was lost at its handover.**

    strace -f -o /dev/null -e inject=renameat2:signal=KILL demo --label --to t n1/bias.fits
    rm t/*.part
    demo --label --to t n2/bias.fits
    demo --label --to t n1/bias.fits

- Right: the last run is refused as "name taken", since images/bias.fits is n2's. NOTES.md says that an image whose `.part` file is gone at the handover starts again, and rules 4 and 8 rule out other bytes.
- Seen: "n1/bias.fits arrived as images/bias.fits", with 0 blocks stored and exit code 0. That file has n2's bytes, and n1's are nowhere.
- It happened in all four tries on ext4, which gave n2's file the removed one's inode. That's with and without `--under x`, and with `error=EACCES` in place of the kill, so a handover that just fails will do. The two frames need the same name and size, as a camera's have.

**2. An image that was never handed over is delivered once its leftover files are removed.**

    strace -f -o /dev/null -e inject=renameat2:signal=KILL demo --label --to t b.fits
    rm t/*.part t/*.finish
    demo --label --to t b.fits

- Right: it's fetched again, as it is if only the `.part` file is removed. NOTES.md says that an image whose `.part` file is gone starts again, "until the file has been renamed". Neither it nor README.md mentions `.finish` files, so clearing out all but the receipts looks safe.
- Seen: "b.fits arrived as images/b.fits", with exit code 0, and `images` is empty.
- A handover that failed with `EACCES` does the same. So does an unlabeled image (`inject=renameat:error=EACCES:when=2`, with n1/bias.fits), which "arrived as ID.image" with only its map in `t`.

**3. Two receivers in one folder can both report an image that neither has.** Start `demo --label --under x --to t b.fits` twice, up to 20 ms apart, as two overlapping jobs would.

- Right: the image is there, or both fail. NOTES.md rules out sharing a folder, but says that two receivers then "discard each other's files, and fail".
- Seen: in 6 of 1,500 tries, both exited with 0 and the image wasn't there. In the four that I looked at, both said "arrived as images/x/b.fits", `t` held only the map, and a third run, alone, said "arrived" too. With a file of 60 MB, one exited with 0 and no right image in 1 of 150 tries. I never saw it without `--label`, in 1,650 such tries.

**4. A `.part` file that's replaced during the handover is delivered unchecked.**

    strace -f -o /dev/null -e inject=mkdirat:delay_enter=1s:when=3 demo --label --under x --to t b.fits &
    sleep 0.5; head -c 3000000 /dev/zero > z; mv z t/*.part; wait

- Right: the image starts again, as NOTES.md says of a file that's "replaced at the handover". By rule 8, only bytes that matched may appear under the name.
- Seen: "b.fits arrived as images/x/b.fits", and that file isn't b.fits. Without the pause, the window is only as long as making and syncing the folders takes.

**5. A restarted sender repeats several round trips of a large image.** In a `Simulation` at 10 Gbit/s with 1% loss and the default settings, send 100 GB, replace the sender after 72 s, and add the image again.

- Right: "up to about one round trip's worth", says NOTES.md, which is 173,000 blocks. With no loss it's 178,448.
- Seen: 667,410 duplicates with seed 0, and 927,947 with seed 1. A terabyte in blocks of 8,192 bytes, restarted after 720 s, repeats seven round trips' worth. It costs about a second of the link, and no data.

### For the owner to decide
README.md or NOTES.md names most of these, or they look deliberate. I tried each.
- **An unlabeled image can arrive wrong without a word.** Bytes that I changed in its `.part` file between two runs were delivered. And after `cp -p` put other bytes of the same size and time into a source, the demo said that it had arrived, and kept the old ones. Should the demo label by default?
- **Nothing keeps a second receiver out of a folder.** Given bug 3, should the store refuse one?
- **`images` itself may be a link,** though no folder below it may. One that stays inside the store is followed, so with `images -> .` an image lands beside the maps. With one that leads out of the store, as to a larger disk, or with a file there, a labeled image fails the receiver's call, and isn't refused.
- **A link that's swapped in during a handover is followed.** With `images/x -> ..`, the demo said images/x/b.fits and the file was t/b.fits, against rule 9.
- **Loss does slow a run of small images,** despite rule 7. In bench/main.stet, 500 images of 8 MB arrive at 9.37 Gbit/s with no loss, and at 4.48 with 1%. Should the default `max_overlap` be higher, or the README say when to raise it?

### What held
- A kill, `EIO` or `ENOSPC` at each of a transfer's calls of twelve kinds, with a label and without: 1,239 runs. None reported a wrong image, and each resumed to the right bytes with no stray file. A kill during the copy that follows an interrupted sync resumed too.
- 400 random transfers of six images into a `FolderStore`, with extreme settings on both sides, blocks of 1 to 65,535 bytes, empty images, up to 30% loss, reordering, damage, cancels and restarts. All arrived intact.
- Odd names (`a.`, `a..b`, `-`, `C:`, `1.map`, `images`), 5,000 files in one night, an archive that's copied halfway, and an archive sent into itself. Pipes, folders and missing files are errors.
- An id that's used again with another label of the same tag was refused, and cost the first image one failed check, as NOTES.md says.
- Disks from 10 Mbit/s to 9 Gbit/s were kept nearly full, and loss of up to 50% caused no duplicates.

I didn't try a real power cut, a real socket or a mount below `images`.

## 2027-01-08, at 1450384
The code is the same as in the review above, so I looked where that one didn't: backups, the ways out of a refusal, real sockets, jitter, older versions' folders, and a night's folder that's moved or locked. `demo` is as above, and a.fits has 30,000,000 random bytes. The bugs' numbers go on from that review's.

### Bugs
**6. A leftover `.part` file replaces a complete image, which is still called delivered.** Here `m` is a backup that's made during a transfer and again after it, by a copy that deletes nothing. It's then used as the archive.

    mkdir m
    demo --rate 100 --crash-at 1.5s --to t a.fits
    cp -a t/. m
    demo --to t a.fits
    cp -a t/. m
    demo --to m a.fits

- Right: the last run leaves m/ID.image as it is, or at worst fetches it again. Before that run, `m` has the right image, its receipt and the earlier `.part` file, and nobody has changed a byte of any of them. Rules 1 and 4 rule out delivering a file with holes.
- Seen: "a.fits arrived as ID.image", with 0 blocks stored and exit code 0. The right image is gone, and ID.image is the half-filled file, with 12,722,209 wrong bytes.
- With `--label`, no bytes are lost, but the image doesn't stay delivered as NOTES.md says. It's refused as "name taken", by its own delivered file. If its night's folder was moved away first, it fails a check, is fetched again and makes that folder again, against the ticket's case 5.

**7. Removing a refused image's map doesn't always let it be sent under another name.** In a `Simulation` with either store and the default settings, with images of 5,000 bytes:

1. Add ids 1 and 2 together, both named `a`, with different bytes. Id 2 is refused with `:name_taken`.
2. Add id 2 as `b`. It's rightly refused with `:id_in_use`.
3. Remove 2.map, and add id 2 as `b` again.

- Right: it's delivered as `b`. NOTES.md says, "To send it under another name, use another id or remove its map."
- Seen: `:id_in_use`, on each of three tries. With a `FolderStore`, I then restarted the receiver, and it was delivered.
- If id 2 is only added after id 1 is delivered, step 3 works. That fails too if a restart of the receiver, or 64 other images, come between steps 1 and 2.

**8. A sender's restart on a line that reorders is counted as heavy loss.** In a `Simulation` at 10 Gbit/s with `jitter: 200us` and no loss, send 1 GB in blocks of 1,400 bytes. After 400 ms, replace the sender with one of a new session, and add the image again.

- Right: `lost_on_line` is 0, as the line's own `datagrams_lost` is. It is 0 with only the jitter, or only the restart.
- Seen: 40,637, which is over 4% of all that was sent. The image and the rate are unharmed.

**9. Jitter makes a simulation of a fast link take minutes.** Send 10 GB of bench/made_up.stet's in blocks of 1,400 bytes, at 10 Gbit/s with no loss.

- Right: seconds, whatever the jitter, since each run sends the same 7 million blocks in 8.5 simulated seconds.
- Seen: 2.3 s of real time with no jitter, 19 s with `jitter: 5ms`, and 130 s with `50ms`.

### For the owner to decide
- **One locked folder stops all the images behind it.** I made a night's folder unwritable with `chattr +i`, and queued 40 images for it among 41 for elsewhere. None was refused, so once 32 of them filled `max_overlap`, the last 10 good ones hadn't arrived when I stopped, after 20 s. The sender is told nothing, and `check` fails with `"ID.part": access is denied`, which doesn't name the folder. Should such an image be refused?
- **Moving a night's folder while it's still being filled can fail a handover.** In 12 of 300 runs of 100 files, the demo stopped with `"ID.part": no such file or folder`, though it was the folder that had gone. The next run finished each time, and nothing was lost or delivered twice. The ticket allows the move, so should the demo carry on?
- **Two senders to one receiver confuse the disk's signal.** No page rules that out. Two of 100 Mbit/s fed a receiver that could take 50, and after 10 s one was still at its full rate. 183,481 datagrams overflowed, against 6,421 with one sender of 200, and `lost_on_line` was 0 where the line lost 3,277. Both images arrived. Should README.md say "one sender at a time"?
- **The demo trusts its sources.** Without `--label`, a file that I rewrote during its transfer "arrived" as a mix of both versions. /proc/version and /dev/zero "arrive" as empty images.
- **Two things stop the demo before it sends anything.** It keeps every source open, so 1,500 files fail under a hard limit of 1,024. And without `--label`, a file that's named twice gives "image ID is already being sent", with no file's name.

### What held
- Real UDP sockets on loopback, between two processes on the real clock, into a `FolderStore`: 20 nights of 40 images, half of them labeled, with 64 kills of either side. All arrived intact, with no stray file.
- Transfers that the demo had begun before folders (29739b9) and before labels (0efa8e4) resumed to the right bytes.
- A disk without the rename that can't replace, with hard links and without, as `strace` can pretend. After each of 94 kills or `EIO`s at a sync or a removal, the next run delivered the image and left only its receipt.
- Up to 90% loss of replies alone, a `report_rate` down to 10 kbit/s, a `round_trip` setting from 1 µs to 5 s, real round trips from 2 µs to 2 s, disk queues from 0 to 2 s, and a disk below the rate's floor. Every image arrived, with no duplicates.
- README.md's program, in a new project after `stet add`.

I didn't try a real power cut or a mount below `images` either.
