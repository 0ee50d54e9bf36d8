# Reviews

## 2027-01-09, of 8307328 (after `--revolutions`)
Two bugs were found. Both need a job that the limit stops, and then `--resume`.

**Tried,** on the built program:
- All 23 given cases, which pass.
- 23,000 random damaged disks, each in a chain of six jobs with random limits, passes, cleaning and disk
  changes. There was no panic, wrong byte, dropped sector or track over its passes, and no map that the
  program wrote was refused as malformed.
- Every limit from 10 up, each followed by a resume, on 21 disks with damage that shows from one direction.
- Odd values of `--revolutions`; a folder inside EARLIER, reached by a link, or holding a dangling link; a
  map cut short; two jobs on one folder; and a resumed image that's too large to write.
- The densest disk, badly damaged: under a second, or 7 seconds with `--passes 50`.

### Bug 1: a resumed job misses a readable last cylinder, and exits with 0
edge.json has 41 cylinders, and the last reads only when the head arrives moving inward:

    {"rate": 250, "cylinders": 41, "spacing": 2, "sides": 2, "sectors": 9, "sector_size": 512,
     "damage": [{"fault": "erased", "cylinders": [40, 40], "unless_moving": "inward"}]}

    tmp/main edge.json first --revolutions 91
    tmp/main edge.json more --resume first

**Right:** 738 of 738 sectors, as one job without a limit gets. The first job stops before cylinder 41,
so the second finishes the first passes, with no limit. NOTES.md says that in that job the cylinder past
the end gets a second pass "from the other direction". Rule 5 says that exit code 0 means no loss.

**Seen:** "40 double-spaced cylinders", "Recovered 720 of 720 sectors", no warning, and exit code 0.
Cylinder 40's 18 sectors are in neither the image nor the map, and resuming `more` is refused with
"nothing is left to read". A limit of 90 or 92 ends with all 738. README.md does warn that a retry may
repeat the last job's direction, but also says that this cylinder is tried from both.

The same happens to an 82-cylinder 1.44 MB disk with that fault on cylinders 80 and 81, with a limit of
176 or 177: 36 sectors are missed.

### Bug 2: the map reports a disk change that never happened
clean.json is dirty.json without its damage:

    {"rate": 250, "cylinders": 40, "spacing": 2, "sides": 1, "sectors": 9, "sector_size": 512,
     "first_sector": 0, "damage": [{"fault": "bad_header", "sectors": [0, 0]}]}

    tmp/main dirty.json first --revolutions 30
    tmp/main clean.json more --resume first --passes 2

**Right:** a true cause for the one sector that's lost. No disk was changed in either job, and its track
had a whole first pass.

**Seen:** the row `17  ?........  2`, and the legend "?  the disk was changed before the track's first pass
was done". `--revolutions 60` in place of `--passes 2` does the same. It also came up in 7 random chains.

### For the owner to decide
README.md or NOTES.md names each of these gaps, but each could hurt a user.

1. **A limit that falls during the retries can lose the last cylinder for good.** Add
   `{"fault": "bad_data", "sectors": [3, 3], "unless_moving": "inward"}` to edge.json. One job gets all
   738 sectors. With any limit from 92 to 130 and then a resume, it ends at "720 of 720" with exit code 0.
   A limit of 131 gives that at once, and can't be resumed. `--passes 1` and then a resume ends
   the same way. Nor does a resume after cleaning find a side or a last cylinder that was silent before.
2. **Short jobs can wear a disk more, and recover less.** Give a 40-cylinder disk of edge.json's format
   only that `bad_data` fault. One job gets 720 sectors in 133.9 revolutions. A chain of 16 jobs with
   `--revolutions 20` gets 694 in 328.6, and leaves 26 tracks out of passes. With `outward`, it gets all.
3. **The right disk can fail the check every time, though it reads well.** On that format, use only
   `{"fault": "bad_data", "unless_moving": "inward"}`, with a letter of 4,000 bytes as `--contents`. A job
   with `--revolutions 137` recovers the letter. Resuming it exits with 5, even with `--passes 99`. With a
   limit of 120, the letter isn't recovered yet, and the resume is refused for want of witnesses.
4. **A map beside an older image of the same disk gives zeros that are called recovered.** Run a healthy
   disk of that format with `--revolutions 30`, and resume it with 30 again. Put the second map with the
   first image, and resume that: "720 of 720" and exit code 0, with 225 sectors of zeros.
5. **A resumed job that its limit stops before the check** says "this wasn't shown to be the same disk",
   and nothing of the limit. `--resume first --revolutions 2` does it. A user may set the right disk aside.
6. **A check pass can use a track's last pass, and throw away a sector that it read well.** Use bug 2's
   commands, with no `first_sector` and the bad header on sector 3. Cylinder 17 ends as `..H......`,
   though that sector read well. It takes another resume, with more passes, to get it.

## 2027-01-09, of 90ed8ee (a second look at the same code)
Two small bugs were found, both in the command's edges, and neither loses data. The two above are still open.

**Tried,** on the built program:
- 20,000 damaged disks in one job each, against a model of what can be read, and 25,000 in two jobs, against
  one job on the same disk. No byte was wrong. The misses that were looked into are gaps listed above or
  below, or named in README.md or NOTES.md.
- 3,000 healthy formats up to full tracks, with `--passes 1`, and with 10 revolutions and a resume. All were whole.
- About 1,200 maps, each with 25 edits of one word, and 8,000 resumes with another format in the drive. None
  caused a panic or dropped an earlier sector.
- Odd JSON, options and paths; pipes as DISK and as `--contents`; and output that's full, closed or unread.
- During a job: a signal, FOLDER renamed, and a file or a link put under a result's name.
- `--passes 400` on a weak 1.44 MB disk, which wraps the controller's clock: 3 seconds.

### Bug 3: a failure to print goes unreported, unless the job recovered everything

    tmp/main disks/letters.json out > /dev/full

**Right:** exit code 101. README.md says "If printing fails, the exit code is 101 in place of the job's own".

**Seen:** exit code 1, and nothing on standard error. After a disk change it's 4, just as silently. Only a job
that would exit with 0 gives 101 and a message. So the printed map goes missing unannounced just when it has
losses to tell of. The image and map.txt are saved.

### Bug 4: a folder whose path ends in `/.` is refused

    mkdir out
    tmp/main disks/letters.json out/.

**Right:** the job runs, as it does for `out`, `out/./` and `.`, and as `--resume out/.` does. README.md says
that a folder which could take the results isn't refused.

**Seen:** exit code 2, with a message that doesn't name the folder:

    floppy: "(an invalid path, such as one with a name that's empty, . or .., or contains a slash)": the path or the operation is invalid

`./.` does the same.

### For the owner to decide
README.md or NOTES.md names the rule behind each of these, but each could hurt a user. The numbers go on
from the list above.

7. **Cleaning and resuming can call less than half of a disk the whole of it.** This is gap 1 at its worst,
   and needs no limit of revolutions. Run this with `--passes 1`:

       {"rate": 500, "cylinders": 80, "sides": 2, "sectors": 18, "sector_size": 512,
        "damage": [{"fault": "erased", "cylinders": [30, 79]}]}

   The map has 35 cylinders, with 30-34 lost, and no warning that 35 is a guess. Take the damage away and
   resume: "1260 of 1260", exit code 0, and nothing left to resume. The disk has 2,880 sectors, and all now
   read. README.md's Limits only warns of silent cylinders that begin exactly at a usual count.
8. **Two patrons' disks can be mixed in one image, with exit code 0,** if their unused space is filled with a
   pattern of two bytes. Make two files of 368,640 bytes of `6D B6`, and put different letters of 4,000 bytes
   in each, at 0 and at 300,032. On a healthy 40-cylinder disk of edge.json's format, run the first as
   `--contents` with `--revolutions 30`, and resume with the second. It gives "720 of 720", with one letter
   from each. The check compared only filler, though the first letter's sectors would have differed.
9. **One job can miss a readable last cylinder and exit with 0,** even with `--passes 99`:

       {"rate": 250, "cylinders": 41, "spacing": 2, "sides": 1, "sectors": 9, "sector_size": 512,
        "damage": [{"fault": "erased", "cylinders": [39, 40], "unless_moving": "outward"},
                   {"fault": "erased", "cylinders": [40, 40], "sectors": [3, 4]}]}

   It gives "360 of 360", and can't be resumed. Seven sectors of cylinder 40 can be read, and are, if the
   first fault leaves out cylinder 39. NOTES.md says that a glance may miss a track, but README.md's Limits
   speaks only of tracks with no marks left.
10. **A guess at the sector numbers shifts the whole image, and the map doesn't say that it's a guess.** Run
    bug 2's dirty.json with no options. The disk has sectors 0-8, but the map says "sectors 1-9" and calls 9
    lost. Every recovered sector is 512 bytes before its place on the disk. README.md doesn't mention this.
11. **A healthy disk of an unusual length is worn for cylinders that it never had.** With edge.json's format,
    single spacing and no damage, 40 cylinders take 176.8 revolutions. 41 take 479.8, and exit with 1, as
    "738 of 1386 sectors" on 77 cylinders.
