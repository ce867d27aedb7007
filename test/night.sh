#!/bin/sh
# Runs enormous images through the built benchmark, which checks that each block is written once.
set -e
work=$(mktemp -d)
trap 'rm -rf "$work"' EXIT
stet build bench/main.stet -o "$work/bench"

# 40 GB at 1% loss keeps the link busy, and no block arrives twice.
"$work/bench" --images 4 --megabytes 10000 > "$work/log"
cat "$work/log"
grep -Eq 'busy (9[5-9]|100)%' "$work/log"
grep -Eq '4882816 stored, [0-9]+ lost, 0 dropped, 0 duplicates' "$work/log"

# A disk of 3 Gbit/s is kept nearly full, through heavy loss.
"$work/bench" --images 1 --megabytes 20000 --disk 3000 --loss 0.1 > "$work/log"
cat "$work/log"
grep -Eq ' 2\.[7-9][0-9] Gbit/s of images' "$work/log"

# A seed repeats a run exactly, so a whole night with a restart always ends the same way.
stet build bench/night.stet -o "$work/night"
"$work/night" fast-store > "$work/log"
"$work/night" slow-disk --whole >> "$work/log"
diff test/night.expected "$work/log"
