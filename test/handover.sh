#!/bin/sh
# Disturbs the demo's handovers on a real disk. strace only picks the moment of a kill or a pause.
# To try a demo that's already built, put its whole path in DEMO.
set -e
if ! strace -o /dev/null true; then
  echo "it needs strace" > "${SKIP_FILE:-/dev/stderr}"
  exit 0
fi

work=$(mktemp -d)
trap 'wait; rm -rf "$work"' EXIT
if [ -n "$DEMO" ]; then cp "$DEMO" "$work/demo"; else stet build demo/main.stet -o "$work/demo"; fi
cd "$work"

head -c 30000000 /dev/urandom > a.fits
head -c 3000000 /dev/urandom > b.fits
mkdir n1 n2
for night in n1 n2; do head -c 300000 /dev/urandom > $night/bias.fits; done

begin() { echo "$*"; rm -rf t m; }
send() { ./demo "$@" > log || { cat log; false; }; }
stored() { grep -q "done.* $1 blocks stored.* for the disk$" log || { cat log; false; }; }
back_up() { cp -a t/. m; }

# Takes the number of a sync, and then the demo's options. It fails if the demo ended first.
kill_at_sync() {
  when=$1
  shift
  ! strace -f -o /dev/null -e inject=fsync:signal=KILL:when="$when" ./demo "$@" > log 2>&1
}

# Takes the demo's options, apart from --to.
id_of() {
  rm -rf trial
  send --to trial "$@"
  basename trial/*.map .map
}

# Takes what strace does to the rename that would hand the image over, and then those options.
stop_at_rename() {
  fault=$1
  shift
  ! strace -f -o /dev/null -P "$(id_of "$@").part" -e inject=renameat,renameat2:"$fault" \
    ./demo --to t "$@" > log 2>&1
}

# Takes the demo's options, apart from --to. It kills it at the first sync after the image is named.
kill_before_receipt() {
  for sync in $(seq 50); do
    rm -rf t
    kill_at_sync "$sync" --to t "$@"
    if [ -n "$(find t -name '*.image' -o -name '*.fits')" ]; then return; fi
  done
  false
}

await() {
  for _ in $(seq 3000); do
    if [ -e "$1" ]; then return; fi
    sleep 0.01
  done
  false
}

begin "A backup that has a leftover file keeps its image"
if ./demo --rate 100 --crash-at 1.5s --to t a.fits > log; then exit 1; fi
back_up
send --to t a.fits
back_up
send --to m a.fits
stored 0
cmp a.fits m/*.image

labeled_backup_stays_delivered() {
  back_up
  send --label --under x --to t "$1"
  back_up
  send --label --under x --to m "$1"
  stored 0
  grep -q "$1 arrived as images/x/$1" log
  cmp "$1" "m/images/x/$1"

  mv m/images/x m/moved
  send --label --under x --to m "$1"
  stored 0
  test ! -e m/images/x
}

begin "So does a labeled one"
if ./demo --label --under x --rate 100 --crash-at 1.5s --to t a.fits > log; then exit 1; fi
labeled_backup_stays_delivered a.fits

sync=1
while rm -rf t m && kill_at_sync $sync --label --under x --to t b.fits; do
  labeled_backup_stays_delivered b.fits
  sync=$((sync + 1))
  test $sync -lt 50
done
test $sync -gt 10

for label in '' --label; do
  for fault in error=EACCES signal=KILL; do
    begin "An image that has only its map left is fetched again: $fault $label"
    stop_at_rename $fault $label b.fits
    find t -type f ! -name '*.map' -delete
    test -f t/*.map
    send $label --to t b.fits
    stored 367
    cmp b.fits "t/$(sed -n 's/.* arrived as //p' log)"
  done
done

begin "Between the rename and the receipt, the map says that the handover has only begun"
printf abc > c.fits
kill_before_receipt --label --under x c.fits
test "$(wc -c < t/7915296315282160682.map)" -eq 92
test "$(od -An -j8 -N1 -tu1 t/7915296315282160682.map)" -eq 4

begin "A file that's touched before its receipt is fetched again, or takes its own image's name"
touch_later() { touch -r "$1" -d '+1 minute' "$1"; }
kill_before_receipt b.fits
touch_later t/*.image
send --to t b.fits
stored 367
cmp b.fits t/*.image

kill_before_receipt --label --under x b.fits
touch_later t/images/x/b.fits
status=0
./demo --label --under x --to t b.fits > log || status=$?
test $status = 1
grep -q 'b.fits was refused: name taken' log
if grep 'failed check' log; then exit 1; fi
cmp b.fits t/images/x/b.fits

# On a disk such as ext4, the second frame's file gets the inode that the first one's had.
begin "Another night's frame doesn't pass for one that was lost at its handover"
stop_at_rename signal=KILL --label n1/bias.fits
rm t/*.part
send --label --to t n2/bias.fits
status=0
./demo --label --to t n1/bias.fits > log || status=$?
cat log
test $status = 1
grep -q 'n1/bias.fits was refused: name taken' log
cmp n2/bias.fits t/images/bias.fits
mv t/images/bias.fits t/moved
send --label --to t n1/bias.fits
cmp n1/bias.fits t/images/bias.fits

begin "A file that's swapped in while folders are made isn't delivered"
head -c 3000000 /dev/zero > zeros
strace -f -o /dev/null -P x -e inject=mkdirat:delay_enter=3s \
  ./demo --label --under x --to t b.fits > log &
await t/images
mv zeros t/*.part
wait $!
stored 734
test "$(grep -c arrived log)" = 1
cmp b.fits t/images/x/b.fits

# Takes what to run the first job under, and then what the second waits for.
overlap() {
  rm -rf t
  job "$1" &
  first=$!
  shift
  "$@"
  job ''
  wait $first
  send --label --under x --to t b.fits
  cmp b.fits t/images/x/b.fits
}

job() {
  if $1 ./demo --label --under x --to t b.fits > /dev/null; then cmp b.fits t/images/x/b.fits; fi
}

await_first_save() {
  await "t/$1.part"
  sleep 0.5
}

begin "Two jobs that overlap report only what's there, and a third delivers it"
pause_first_save='strace -f -o /dev/null -e inject=renameat:delay_enter=2s:when=1'
overlap "$pause_first_save" await_first_save "$(id_of --label --under x b.fits)"
for ms in $(seq -w 0 20); do overlap '' sleep "0.0$ms"; done
