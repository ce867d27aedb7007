#!/bin/sh
# Sends real files through the demo, with a crash partway, and compares what arrives.
set -e
work=$(mktemp -d)
trap 'rm -rf "$work"' EXIT
stet build demo/main.stet -o "$work/demo"
cd "$work"

head -c 30000001 /dev/urandom > a.fits
head -c 9000000 /dev/urandom > b.fits
: > empty.fits
blocks=$((3663 + 1099))

send() { ./demo --to archive --rate 100 --loss 5 "$@" a.fits b.fits empty.fits > log; }
stored() { sed -n "s/.*$1.* \([0-9]*\) blocks stored.*/\1/p" log; }

# The maps are saved 1.1 s in, so that's all that a crash at 1.5 s keeps.
if send --crash-at 1.1s; then exit 1; fi
saved=$(stored ' 1.10 s')
rm -r archive
status=0
send --crash-at 1.5s || status=$?
test "$status" = 1
test -z "$(find archive -name '*.image')"

send --disk 60
cat log
for name in a.fits b.fits empty.fits; do
  cmp "$name" "archive/$(sed -n "s/.* $name arrived as //p" log)"
done
test "$(stored done)" -le $((blocks - saved))

send
test "$(stored done)" = 0

# With labels, a byte that's changed between two runs is found, and that image is fetched again.
rm -r archive
if send --label --crash-at 1.5s; then exit 1; fi
test ! -e archive/images
part=$(find archive -name '*.part' -size +20M)
head -c 100000 /dev/zero | dd of="$part" conv=notrunc status=none
send --label
cat log
grep -q 'done.* 1 failed check' log
grep -q ' a.fits arrived as images/a.fits$' log
for name in a.fits b.fits empty.fits; do cmp "$name" "archive/images/$name"; done
test -z "$(find archive -name '*.image' -o -name '*.part')"

# The id depends only on the name and the contents, so a copy has been delivered too.
mkdir copy
cp b.fits copy/
mv archive/images/a.fits moved.fits
send --label copy/b.fits
test "$(stored done)" = 0
test ! -e archive/images/a.fits

# Other contents are refused until the name is free. A link that leads out of the folder takes it.
echo newer > copy/b.fits
refused() {
  status=0
  ./demo --label --to archive copy/b.fits > log || status=$?
  test "$status" = 1
  grep -q 'copy/b.fits was refused: name taken' log
}
refused
cmp b.fits archive/images/b.fits
ln -sf "$work/nowhere" archive/images/b.fits
refused
test ! -e nowhere
rm archive/images/b.fits
./demo --label --to archive copy/b.fits > log
cmp copy/b.fits archive/images/b.fits

# A name that isn't allowed stops everything.
: > 'copy/a b'
status=0
./demo --label --to untouched a.fits 'copy/a b' 2> log || status=$?
test "$status" = 1
grep -q '"a b"' log
test ! -e untouched

# Under another folder, the same file is another image.
rm -r archive
mkdir night
cp b.fits night/m83.fits
for under in 2027-01-08/r 2027-01-09; do
  ./demo --label --under "$under" --to archive night/m83.fits > log
  grep -q " night/m83.fits arrived as images/$under/m83.fits$" log
  cmp night/m83.fits "archive/images/$under/m83.fits"
done
./demo --label --under 2027-01-09 --to archive night/m83.fits > log
test "$(stored done)" = 0

# The longest name, with as many folders as it can have.
cp b.fits bc
deepest=$(printf 'a/%.0s' $(seq 98))a
./demo --label --under "$deepest" --to archive bc > log
cmp bc "archive/images/$deepest/bc"

# A file in a folder's place takes the name, and so does a link, even to the archive's own top.
ln -s .. archive/images/up
for under in up 2027-01-09/m83.fits; do
  status=0
  ./demo --label --under "$under" --to archive night/m83.fits > log || status=$?
  test "$status" = 1
  grep -q 'night/m83.fits was refused: name taken' log
done
test ! -e archive/m83.fits

# Takes what the demo should say, and then its options.
sends_nothing() {
  words=$1
  shift
  status=0
  ./demo --to untouched "$@" bc night/m83.fits 2> log || status=$?
  test "$status" = 1
  grep -qF -e "$words" log
  test ! -e untouched
}
for under in 'a b' "$deepest"; do
  sends_nothing "use \"$under/m83.fits\" as a name" --label --under "$under"
done
for under in '' night/ a/../..; do
  sends_nothing "use $under/m83.fits as a name" --label --under "$under"
done
sends_nothing '--under needs --label' --under 2027-01-08

# From here on, b.fits has 367 blocks.
head -c 3000000 /dev/urandom > b.fits

# These take the demo's options, apart from --to.
delivers() { ./demo --to t "$@" > log; }
exits_with_1() {
  status=0
  ./demo --to t "$@" > log 2>&1 || status=$?
  test "$status" = 1
}

# A receipt has just these bytes.
printf abc > c.fits
delivers --label --under x c.fits
test "$(od -An -v -tx1 t/7915296315282160682.map | tr -d ' \n')" = "$(tr -d ' \n' << END
6c6f6e676861756c 03 2afc59cc0fc8d86d 03000000000000a8 0020 00
ba7816bf8f01cfea414140de5dae2223b00361a396177a9cb410ff61f20015ad
782f632e66697473 0e87d4ef
END
)"

# One that's cut short doesn't count, so its image is fetched again, or finds its own name taken.
rm -r t
delivers b.fits
truncate -s -1 t/*.map
delivers b.fits
test "$(stored done)" = 367
cmp b.fits t/*.image

rm -r t
delivers --label --under x b.fits
truncate -s -1 t/*.map
exits_with_1 --label --under x b.fits
grep -q 'b.fits was refused: name taken' log
test "$(stored done)" = 0
cmp b.fits t/images/x/b.fits

# A file that's named twice stops everything, unless it's labeled. Then it's sent once.
rm -r t
exits_with_1 b.fits b.fits
grep -q 'image [0-9]* is already being sent' log
test ! -e t
delivers --label --under x b.fits b.fits
test "$(grep -c 'b.fits arrived' log)" = 1
test "$(stored done)" = 367

# A file in the place of `images` is an error, and not a refusal.
rm -r t
mkdir t
echo mine > t/images
exits_with_1 --label b.fits
grep -q '^error: ' log
if grep refused log; then exit 1; fi
test "$(cat t/images)" = mine
rm t/images
delivers --label b.fits
cmp b.fits t/images/b.fits

# A link there is followed, but only if it stays inside the folder.
rm -r t
mkdir -p t/big
ln -s big t/images
delivers --label --under x b.fits
grep -q 'b.fits arrived as images/x/b.fits$' log
cmp b.fits t/big/x/b.fits

rm -r t
mkdir t outside
ln -s ../outside t/images
exits_with_1 --label --under x b.fits
test -z "$(ls -A outside)"
