# Reviews

## 2027-01-08, at f40d4b4
I read the library and the demo, and ran the demo and callers of my own against real folders on ext4 and tmpfs. Bugs 1 to 4 each call an image delivered when the archive doesn't have it. README.md says to keep a source only until then, so the image may be lost for good. Its receipt stays, so sending it again doesn't help.

Below, `demo` is demo/main.stet built, and each case starts without `t`. The files hold random bytes: n1/bias.fits and n2/bias.fits have 300,000 each, and b.fits has 3,000,000. `strace` only picks the moment of a crash or a pause.

### Bugs
**1. Another image's file is taken for one that was lost at its handover.**

    strace -f -o /dev/null -e inject=renameat2:signal=KILL demo --label --to t n1/bias.fits
    rm t/*.part
    demo --label --to t n2/bias.fits
    demo --label --to t n1/bias.fits

- Right: the last run is refused as "name taken", since images/bias.fits is n2's. NOTES.md says that an image whose `.part` file is gone at the handover starts again, and rules 4 and 8 rule out other bytes.
- Seen: "n1/bias.fits arrived as images/bias.fits", with 0 blocks stored and exit code 0. That file has n2's bytes, and n1's are nowhere.
- It happened in all four tries on ext4, which gave n2's file the removed one's inode. That's with and without `--under x`, and with `error=EACCES` in place of the kill, so a handover that just fails will do. The two frames need the same name and size, as a camera's have.

**2. An image that was never handed over is delivered once its leftover files are removed.**

    strace -f -o /dev/null -e inject=renameat2:signal=KILL demo --label --to t b.fits
    rm t/*.part t/*.finish
    demo --label --to t b.fits

- Right: it's fetched again, as it is if only the `.part` file is removed. NOTES.md says that an image whose `.part` file is gone starts again, "until the file has been renamed". Neither it nor README.md mentions `.finish` files, so clearing out all but the receipts looks safe.
- Seen: "b.fits arrived as images/b.fits", with exit code 0, and `images` is empty.
- A handover that failed with `EACCES` does the same. So does an unlabeled image (`inject=renameat:error=EACCES:when=2`, with n1/bias.fits), which "arrived as ID.image" with only its map in `t`.

**3. Two receivers in one folder can both report an image that neither has.** Start `demo --label --under x --to t b.fits` twice, up to 20 ms apart, as two overlapping jobs would.

- Right: the image is there, or both fail. NOTES.md rules out sharing a folder, but says that two receivers then "discard each other's files, and fail".
- Seen: in 6 of 1,500 tries, both exited with 0 and the image wasn't there. In the four that I looked at, both said "arrived as images/x/b.fits", `t` held only the map, and a third run, alone, said "arrived" too. With a file of 60 MB, one exited with 0 and no right image in 1 of 150 tries. I never saw it without `--label`, in 1,650 such tries.

**4. A `.part` file that's replaced during the handover is delivered unchecked.**

    strace -f -o /dev/null -e inject=mkdirat:delay_enter=1s:when=3 demo --label --under x --to t b.fits &
    sleep 0.5; head -c 3000000 /dev/zero > z; mv z t/*.part; wait

- Right: the image starts again, as NOTES.md says of a file that's "replaced at the handover". By rule 8, only bytes that matched may appear under the name.
- Seen: "b.fits arrived as images/x/b.fits", and that file isn't b.fits. Without the pause, the window is only as long as making and syncing the folders takes.

**5. A restarted sender repeats several round trips of a large image.** In a `Simulation` at 10 Gbit/s with 1% loss and the default settings, send 100 GB, replace the sender after 72 s, and add the image again.

- Right: "up to about one round trip's worth", says NOTES.md, which is 173,000 blocks. With no loss it's 178,448.
- Seen: 667,410 duplicates with seed 0, and 927,947 with seed 1. A terabyte in blocks of 8,192 bytes, restarted after 720 s, repeats seven round trips' worth. It costs about a second of the link, and no data.

### For the owner to decide
README.md or NOTES.md names most of these, or they look deliberate. I tried each.
- **An unlabeled image can arrive wrong without a word.** Bytes that I changed in its `.part` file between two runs were delivered. And after `cp -p` put other bytes of the same size and time into a source, the demo said that it had arrived, and kept the old ones. Should the demo label by default?
- **Nothing keeps a second receiver out of a folder.** Given bug 3, should the store refuse one?
- **`images` itself may be a link,** though no folder below it may. One that stays inside the store is followed, so with `images -> .` an image lands beside the maps. With one that leads out of the store, as to a larger disk, or with a file there, a labeled image fails the receiver's call, and isn't refused.
- **A link that's swapped in during a handover is followed.** With `images/x -> ..`, the demo said images/x/b.fits and the file was t/b.fits, against rule 9.
- **Loss does slow a run of small images,** despite rule 7. In bench/main.stet, 500 images of 8 MB arrive at 9.37 Gbit/s with no loss, and at 4.48 with 1%. Should the default `max_overlap` be higher, or the README say when to raise it?

### What held
- A kill, `EIO` or `ENOSPC` at each of a transfer's calls of twelve kinds, with a label and without: 1,239 runs. None reported a wrong image, and each resumed to the right bytes with no stray file. A kill during the copy that follows an interrupted sync resumed too.
- 400 random transfers of six images into a `FolderStore`, with extreme settings on both sides, blocks of 1 to 65,535 bytes, empty images, up to 30% loss, reordering, damage, cancels and restarts. All arrived intact.
- Odd names (`a.`, `a..b`, `-`, `C:`, `1.map`, `images`), 5,000 files in one night, an archive that's copied halfway, and an archive sent into itself. Pipes, folders and missing files are errors.
- An id that's used again with another label of the same tag was refused, and cost the first image one failed check, as NOTES.md says.
- Disks from 10 Mbit/s to 9 Gbit/s were kept nearly full, and loss of up to 50% caused no duplicates.

I didn't try a real power cut, a real socket or a mount below `images`.
