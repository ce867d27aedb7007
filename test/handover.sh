#!/bin/sh
# Disturbs the demo's handovers on a real disk. strace only picks the moment of a kill or a pause.
# To try a demo that's already built, put its whole path in DEMO.
set -e
if ! strace -o /dev/null true; then
  echo "it needs strace" > "${SKIP_FILE:-/dev/stderr}"
  exit 0
fi

work=$(mktemp -d)
trap 'wait; rm -rf "$work"' EXIT
if [ -n "$DEMO" ]; then cp "$DEMO" "$work/demo"; else stet build demo/main.stet -o "$work/demo"; fi
cd "$work"

head -c 30000000 /dev/urandom > a.fits

begin() { echo "$*"; rm -rf t m; }
send() { ./demo "$@" > log || { cat log; false; }; }
stored() { grep -q "done.* $1 blocks stored.* for the disk$" log || { cat log; false; }; }
back_up() { cp -a t/. m; }

# Takes the number of a sync, and then the demo's options. It fails if the demo ended first.
kill_at_sync() {
  when=$1
  shift
  ! strace -f -o /dev/null -e inject=fsync:signal=KILL:when="$when" ./demo "$@" > log 2>&1
}

begin "A backup that has a leftover file keeps its image"
if ./demo --rate 100 --crash-at 1.5s --to t a.fits > log; then exit 1; fi
back_up
send --to t a.fits
back_up
send --to m a.fits
stored 0
cmp a.fits m/*.image

labeled_backup_stays_delivered() {
  back_up
  send --label --under x --to t a.fits
  back_up
  send --label --under x --to m a.fits
  stored 0
  grep -q 'a.fits arrived as images/x/a.fits' log
  cmp a.fits m/images/x/a.fits

  mv m/images/x m/moved
  send --label --under x --to m a.fits
  stored 0
  test ! -e m/images/x
}

begin "So does a labeled one"
if ./demo --label --under x --rate 100 --crash-at 1.5s --to t a.fits > log; then exit 1; fi
labeled_backup_stays_delivered

sync=1
while rm -rf t m && kill_at_sync $sync --label --under x --to t a.fits; do
  labeled_backup_stays_delivered
  sync=$((sync + 1))
  test $sync -lt 50
done
test $sync -gt 10
