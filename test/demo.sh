#!/bin/sh
# Sends real files through the demo, with a crash partway, and compares what arrives.
set -e
work=$(mktemp -d)
trap 'rm -rf "$work"' EXIT
stet build demo/main.stet -o "$work/demo"
cd "$work"

head -c 30000001 /dev/urandom > a.fits
head -c 9000000 /dev/urandom > b.fits
: > empty.fits
blocks=$((3663 + 1099))

send() { ./demo --to archive --rate 100 --loss 5 "$@" a.fits b.fits empty.fits > log; }
stored() { sed -n "s/.*$1.* \([0-9]*\) blocks stored.*/\1/p" log; }

# The maps are saved 1.1 s in, so that's all that a crash at 1.5 s keeps.
if send --crash-at 1.1s; then exit 1; fi
saved=$(stored ' 1.10 s')
rm -r archive
status=0
send --crash-at 1.5s || status=$?
test "$status" = 1
test -z "$(find archive -name '*.image')"

send --disk 60
cat log
for name in a.fits b.fits empty.fits; do
  cmp "$name" "archive/$(sed -n "s/.* $name arrived as //p" log)"
done
test "$(stored done)" -le $((blocks - saved))

send
test "$(stored done)" = 0
