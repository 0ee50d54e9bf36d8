#!/bin/sh
# Runs the built program, $PROGRAM, in an empty folder, on the largest disks that fit the drive.
set -eu

# The most bytes, half of whose readings fail.
cat > largest.json <<'END'
{"rate": 1000, "cylinders": 84, "sides": 2, "sectors": 23, "sector_size": 1024,
 "damage": [{"fault": "bad_data", "percent": 50}]}
END
seq 1000000 | head -c $((84 * 2 * 23 * 1024)) > contents
"$PROGRAM" largest.json whole --contents contents --passes 40 > printed
cmp contents whole/disk.img
cmp printed whole/map.txt

# The most sectors, with one on each track that never reads.
cat > densest.json <<'END'
{"rate": 1000, "cylinders": 84, "sides": 2, "sectors": 137, "sector_size": 128, "interleave": 7,
 "damage": [{"fault": "bad_data", "sectors": [9, 9]}]}
END
code=0
"$PROGRAM" densest.json scratched > printed || code=$?
test "$code" = 1
grep -q "^Recovered $((168 * 136)) of $((168 * 137)) sectors" printed

# Real writes that fail, under a limit on a file's size in blocks. Call it in a subshell.
run_limited() {
  ulimit -f "$1"
  "$PROGRAM" largest.json limited 2>&1 || echo "exit $?"
}
test "$(run_limited 0)" = "floppy: \"limited\": it's too large
exit 2"
test -z "$(ls -A limited)"
test "$(run_limited 200)" = "floppy: \"limited/disk.img\": it's too large
exit 3"
test -z "$(ls -A limited)"
"$PROGRAM" largest.json limited --contents contents --passes 40 > printed
diff -r whole limited

# The largest disk again, in three jobs: one that a disk change ends, one pass more, and the rest.
sed 's/"sides": 2/&, "swap_after_ms": 20000/' largest.json > swapped.json
expect_exit() {
  wanted=$1
  shift
  code=0
  "$PROGRAM" "$@" > printed || code=$?
  test "$code" = "$wanted"
}
expect_exit 4 swapped.json first --contents contents
expect_exit 1 largest.json first/second --contents contents --resume first --passes 2
expect_exit 5 largest.json third --resume first/second
test ! -s printed
test -z "$(ls -A third)"
expect_exit 0 largest.json third --contents contents --resume first/second --passes 40
cmp contents third/disk.img

# The most sectors again, with a loss on each track to retry.
expect_exit 1 densest.json retried --resume scratched --passes 10
cmp scratched/disk.img retried/disk.img
grep -q "^This job added 0 sectors" printed

# The most sectors, all alike: none is a witness.
yes x | head -c $((168 * 137 * 128)) > filler
expect_exit 1 densest.json alike --contents filler --passes 1
expect_exit 2 densest.json unchecked --contents filler --resume alike 2> complaint
grep -q "the disk can't be checked" complaint

# The largest disk, silent from cylinder 30 until it's cleaned.
sed 's/"bad_data", "percent": 50/"erased", "cylinders": [30, 83]/' largest.json > silent.json
expect_exit 1 silent.json part --contents contents --passes 1
expect_exit 0 largest.json rest --contents contents --resume part --passes 40
cmp contents rest/disk.img

# The largest disk in jobs of 100 revolutions each, and then the rest.
expect_exit 1 largest.json short --contents contents --revolutions 100
grep -q "^First passes stopped" printed
expect_exit 1 largest.json longer --contents contents --resume short --revolutions 100
grep -q "^The job reached its limit of revolutions" printed
expect_exit 0 largest.json longest --contents contents --resume longer --passes 40
cmp contents longest/disk.img

# The most sectors, with a limit that stops no pass, and with one that's all that ends the job.
expect_exit 1 densest.json roomy --revolutions 9223372036854775807
diff -r scratched roomy
expect_exit 1 densest.json stopped --passes 1000000 --revolutions 300
grep -q "^Recovered .* in 30[01]\.. revolutions" printed
