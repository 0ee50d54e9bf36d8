# Reviews

## 2027-01-09, of 8307328 (after `--revolutions`)
Two bugs were found. Both need a job that the limit stops, and then `--resume`.

**Tried,** on the built program:
- All 23 given cases, which pass.
- 23,000 random damaged disks, each in a chain of six jobs with random limits, passes, cleaning and disk
  changes. There was no panic, wrong byte, dropped sector or track over its passes, and no map that the
  program wrote was refused as malformed.
- Every limit from 10 up, each followed by a resume, on 21 disks with damage that shows from one direction.
- Odd values of `--revolutions`; a folder inside EARLIER, reached by a link, or holding a dangling link; a
  map cut short; two jobs on one folder; and a resumed image that's too large to write.
- The densest disk, badly damaged: under a second, or 7 seconds with `--passes 50`.

### Bug 1: a resumed job misses a readable last cylinder, and exits with 0
edge.json has 41 cylinders, and the last reads only when the head arrives moving inward:

    {"rate": 250, "cylinders": 41, "spacing": 2, "sides": 2, "sectors": 9, "sector_size": 512,
     "damage": [{"fault": "erased", "cylinders": [40, 40], "unless_moving": "inward"}]}

    tmp/main edge.json first --revolutions 91
    tmp/main edge.json more --resume first

**Right:** 738 of 738 sectors, as one job without a limit gets. The first job stops before cylinder 41,
so the second finishes the first passes, with no limit. NOTES.md says that in that job the cylinder past
the end gets a second pass "from the other direction". Rule 5 says that exit code 0 means no loss.

**Seen:** "40 double-spaced cylinders", "Recovered 720 of 720 sectors", no warning, and exit code 0.
Cylinder 40's 18 sectors are in neither the image nor the map, and resuming `more` is refused with
"nothing is left to read". A limit of 90 or 92 ends with all 738. README.md does warn that a retry may
repeat the last job's direction, but also says that this cylinder is tried from both.

The same happens to an 82-cylinder 1.44 MB disk with that fault on cylinders 80 and 81, with a limit of
176 or 177: 36 sectors are missed.

### Bug 2: the map reports a disk change that never happened
clean.json is dirty.json without its damage:

    {"rate": 250, "cylinders": 40, "spacing": 2, "sides": 1, "sectors": 9, "sector_size": 512,
     "first_sector": 0, "damage": [{"fault": "bad_header", "sectors": [0, 0]}]}

    tmp/main dirty.json first --revolutions 30
    tmp/main clean.json more --resume first --passes 2

**Right:** a true cause for the one sector that's lost. No disk was changed in either job, and its track
had a whole first pass.

**Seen:** the row `17  ?........  2`, and the legend "?  the disk was changed before the track's first pass
was done". `--revolutions 60` in place of `--passes 2` does the same. It also came up in 7 random chains.

### For the owner to decide
README.md or NOTES.md names each of these gaps, but each could hurt a user.

1. **A limit that falls during the retries can lose the last cylinder for good.** Add
   `{"fault": "bad_data", "sectors": [3, 3], "unless_moving": "inward"}` to edge.json. One job gets all
   738 sectors. With any limit from 92 to 130 and then a resume, it ends at "720 of 720" with exit code 0.
   A limit of 131 gives that at once, and can't be resumed. `--passes 1` and then a resume ends
   the same way. Nor does a resume after cleaning find a side or a last cylinder that was silent before.
2. **Short jobs can wear a disk more, and recover less.** Give a 40-cylinder disk of edge.json's format
   only that `bad_data` fault. One job gets 720 sectors in 133.9 revolutions. A chain of 16 jobs with
   `--revolutions 20` gets 694 in 328.6, and leaves 26 tracks out of passes. With `outward`, it gets all.
3. **The right disk can fail the check every time, though it reads well.** On that format, use only
   `{"fault": "bad_data", "unless_moving": "inward"}`, with a letter of 4,000 bytes as `--contents`. A job
   with `--revolutions 137` recovers the letter. Resuming it exits with 5, even with `--passes 99`. With a
   limit of 120, the letter isn't recovered yet, and the resume is refused for want of witnesses.
4. **A map beside an older image of the same disk gives zeros that are called recovered.** Run a healthy
   disk of that format with `--revolutions 30`, and resume it with 30 again. Put the second map with the
   first image, and resume that: "720 of 720" and exit code 0, with 225 sectors of zeros.
5. **A resumed job that its limit stops before the check** says "this wasn't shown to be the same disk",
   and nothing of the limit. `--resume first --revolutions 2` does it. A user may set the right disk aside.
6. **A check pass can use a track's last pass, and throw away a sector that it read well.** Use bug 2's
   commands, with no `first_sector` and the bad header on sector 3. Cylinder 17 ends as `..H......`,
   though that sector read well. It takes another resume, with more passes, to get it.
