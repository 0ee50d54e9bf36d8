# Patient Floppy Drive Driver

This program rescues what it can from an old floppy disk, and wears the disk as little as it can.
You needn't know the disk's format. You get an *image*, which is a file of the disk's bytes, and a
*map*, which says what was lost. The drive is simulated, so the disk is a small JSON file that
describes its format and its damage.

## Rescuing a disk
From this folder, build the program and rescue the sample disk:

    stet build
    tmp/main disks/letters.json tmp/rescued

That saves the image as tmp/rescued/disk.img, and the map as tmp/rescued/map.txt. It also prints the map:

    250 kbit/s, 40 double-spaced cylinders, 2 sides, sectors 1-9 of 512 bytes
    Recovered 715 of 720 sectors in 120.8 revolutions.

    cylinders  side 0     passes  side 1     passes
            0  +++.+....       4  .........       1
            1  .+++++.++       3  .........       1
         2-10  .........       1  .........       1
           11  ..++++...       2  ..++++...       2
        12-19  .........       1  .........       1
        20-22  .........       1  ......H..       5
        23-29  .........       1  .........       1
           30  .D.......       5  .........       1
        31-38  .........       1  .........       1
           39  .........       1  ........A       5

    .  recovered on the first pass
    +  recovered on a retry
    D  data missing or with a bad checksum
    A  header gives another address
    H  header missing or with a bad checksum

    These bytes of the image were lost, and are zeros:
      192000-192511
      201216-201727
      210432-210943
      276992-277503
      368128-368639

A disk's bytes lie in rings called *tracks*, and a *cylinder* is a track together with the one on the
other side. The drive's head can stop at 84 *positions*, and a double-spaced disk has a cylinder at
every second one. A track is divided into *sectors*, and each has a *header* that gives its address.
A sector is recovered only if that address is right, and the checksums show no damage to its header or
its data. The image has the sectors in order of cylinder, side and number, and the map has a symbol
for each.

A *pass* is one reading of one track, which takes up to about one revolution of the disk. The job
gives every track a first pass, from which it learns the disk's *layout*, shown on the map's first
line. Then it retries the tracks with losses, moving the head to them from alternate directions. Last
cylinders can seem blank, so it also takes a second *look past the end* of the disk.

| Option | What it does |
|-|-|
| `--passes N` | It allows each track at most N passes. The default is 5. |
| `--revolutions N` | It begins no pass once this job has turned the disk N times. By default there's no limit. |
| `--resume EARLIER` | It goes on from the rescue in the folder EARLIER. |
| `--contents FILE` | It puts your own bytes on the simulated disk, whose sectors otherwise hold labels. |

| Exit code | What happened |
|-|-|
| 0 | Every sector on the map is recovered, and `--revolutions` stopped no pass. |
| 1 | Some sectors were lost, as in this example, or no layout was found, or `--revolutions` stopped a pass. |
| 2 | The job didn't start. Its input was bad, the rescue can't be resumed, or the folder can't be written to or already has an image or a map. |
| 3 | The results couldn't be saved. What was written is cleared up, so you can run the same command again. |
| 4 | The disk was changed. What came from the first disk is saved, and it may have more than the map shows. |
| 5 | A resumed job's disk wasn't shown to be the same one, so nothing was saved. |

## Sparing a fragile disk
You can read a disk once, clean it, and go back for just what's missing:

    tmp/main disks/letters.json tmp/first --passes 1
    tmp/main disks/letters.json tmp/more --resume tmp/first

The second job leaves the first one's folder as it is. It saves an image and a map that cover both
jobs, and these can be resumed in turn. Its map begins:

    250 kbit/s, 40 double-spaced cylinders, 2 sides, sectors 1-9 of 512 bytes
    Recovered 715 of 720 sectors in 130.2 revolutions.
    This job added 19 sectors in 38.4 revolutions.

A resumed job begins with a *check* that it has the same disk. It reads up to eight tracks again,
until four *witnesses* have matched the earlier image. A witness is a recovered sector that isn't one
byte repeated, and whose bytes no other recovered sector has. If fewer than four match, or any earlier
sector reads differently during the job, the exit code is 5.

`--passes` counts the passes of all the jobs, the check's included. A rescue can't be resumed if its
files are missing or spoiled, if its spacing was a guess, if nothing is left to read, or if the tracks
with a pass left have fewer than four witnesses. The message says which.

You can also say how many revolutions the disk can take, and go on later. Each job counts only its own:

    tmp/main disks/letters.json tmp/short --revolutions 50
    tmp/main disks/letters.json tmp/longer --resume tmp/short --revolutions 50

A pass that has begun is finished, so the total may be a little over. The first of these maps has
the lines below. It shows 35 cylinders, since that job didn't get far enough to see all 40.

    The job reached its limit of revolutions.
    Recovered 375 of 630 sectors in 50.1 revolutions.
    First passes stopped before cylinder 22, side 0, so the disk may have more than is shown here.

## Limits
**Some losses aren't noticed,** so the map can look whole, with exit code 0. Compare its first line
with what you know of the disk. A track is *silent* if no header is heard on it, not even a bad one,
and it then looks like one that was never formatted.
- Silent last cylinders are missed if they begin exactly at a usual count (35, 40, 77 or 80), or from
  position 80 on. Only the first of them gets the look past the end, so a dead one can hide a later one.
- A track that's probably blank is only heard for a quarter of a revolution. So a second side with
  little left on it can be missed. So can a damaged last cylinder that could mostly be read, and a disk
  of 41 cylinders is then shown as a whole one of 40. Neither more passes nor resuming helps, but a new
  job after cleaning may.
- Sectors that are gone from every track are missed if the rest are evenly spaced and numbered in a row.
- A disk that seems blank gets no retries, though it may have a few damaged tracks left.

**Some of the layout can be a guess.**
- A disk's length is rounded up to a usual count. So a healthy single-spaced disk of 41 cylinders is
  shown with 77, the last 36 all `H`, and the exit code is 1. Retrying those can take it from
  174 revolutions to 480. If a disk may be like that, begin with `--passes 1`, and look at the map.
- If too few cylinders show the spacing, the map says so. Sectors past cylinder 0 are then zeros, even
  those that read well, which are shown as `S`.
- If the first or last sector is gone from every track, the map warns that the sector numbers are a
  guess. Every sector may then be out of place in the image. Cleaning and resuming may settle it.

**Resuming can fail, or trust too much.**
- A rescue that `--revolutions` stopped under `--passes 1` is usually refused with "the disk can't be
  checked", since the check takes a pass. Resume it with a higher `--passes`.
- If `--revolutions` stops the check, the job says that "this wasn't shown to be the same disk", and
  nothing of the limit. Try a higher limit before you set the disk aside.
- The right disk can fail the check every time, with exit code 5, even though it reads well. That
  happens if its witnesses have decayed, or only read from the direction that the check doesn't use.
  More passes don't help. A disk with hardly any witnesses is refused. In either case, rescue it
  afresh, without `--resume`.
- Another disk passes the check if it has the same bytes where they're compared.
- The earlier image is trusted. If you put a map beside an older image of the same disk and resume
  that, zeros can be called recovered, with exit code 0. So keep each image with its own map.
- While any track is unread, the check takes nothing new from a track that has had a pass. That can use
  up the track's last pass, and leave a sector shown as lost although it now reads well. Resume again
  with a higher `--passes`.
- Once the first passes are done, no later job looks for a second side that was silent in them. To
  find one after cleaning, rescue the disk afresh.
- A very short job can be of no use. Starting the motor takes 2.5 revolutions, and a healthy disk needs
  up to 10 before it can be resumed. Exit code 0 needs one job to fit in both its check and the look
  past the end.

**Saving and printing have some faults.**
- If the map can't be printed, a job that would exit with 1 or 4 may not say so. One that would exit
  with 0 gives 101, or 141 if a pipe was closed. The results are saved first, so read map.txt.
- A folder whose path ends in `/.` is refused as an invalid path. Leave that ending off.
- Room for the image isn't checked before the job, since its size isn't known yet.
- A crash, or a second failure while clearing up, can leave a map without its image, or a hidden file
  whose name begins with `.draft-`. No later job removes them, so remove them yourself.

## Describing a disk
Only the simulator reads the JSON file. disks/letters.json is an example.

| Member | Meaning |
|-|-|
| `rate` | 250, 300, 500 or 1000 kbit/s |
| `cylinders`, `spacing` | How many, and 1 (the default) or 2 positions apart, within the 84 |
| `sides` | 1 or 2 |
| `sectors`, `sector_size` | 4 or more that fit on a track, of 128, 256, 512 or 1024 bytes |
| `first_sector`, `interleave`, `skew` | Optional: 1, 1 and 0 |
| `swap_after_ms` | Optional: when another disk of the same format is put in |
| `damage`, `seed` | Optional: a list of faults, and the seed for their luck |

A `fault` is `bad_data`, `bad_header`, `no_data_mark`, `wrong_cylinder`, `wrong_side` or `erased`.
`cylinders` and `sectors`, each as `[first, last]`, and `side` narrow where it is. `percent` says how
often it shows, and `unless_moving` (`inward` or `outward`) names a direction that avoids it.

## What's proved
`stet prove` shows that these hold whatever the drive answers. `stet prove --list-claims` gives their
exact wording, and some finer points.

**What you get,** for the layout that was found:
- A sector is kept only if the checksums of its header and its data are both right, and only under the
  address in that header. Its data is what was read straight after that header.
- The image has each recovered sector in its own place, and zeros for each other one.
- A sector past cylinder 0 counts as recovered only if the spacing rests on more than one cylinder's
  number, or on a header at an odd position, or on the earlier map.
- The map ends with byte ranges that cover every lost sector and nothing else.
- A sector's symbol is a loss just when it isn't recovered, and the cause agrees with the headers that
  were noted and any earlier map. Only a sector that the check couldn't take may have a wrong cause.
- The map says so if the disk was changed, if `--revolutions` stopped a pass, or if the job counts the
  spacing as a guess.
- A sector is kept only if the drive has said, since reading it, that the disk hasn't been changed. A
  change ends the job.
- After a job, the exit code is as in the table, unless printing fails.

**Wear:**
- No track gets more passes than `--passes` allows, and nothing is read outside a pass.
- A pass reads only its own track, and looks for headers for one revolution at most. Until the data
  rate is known, it may first spend one more on trying each rate.
- No pass begins once the job's count of revolutions has reached `--revolutions`.
- Every track gets a first pass unless the job is cut short, and none is retried before then. The
  check's comparing is no retry. Odd positions are left out once double spacing is clear, and a resumed
  job takes the earlier map's word for which tracks have had a pass.
- Once position 0 is found, the head never hits a stop, and it's left to settle after it moves. The
  motor is off at the end.

**Resuming:**
- Every sector that the earlier map calls recovered is in the new image, unchanged, at its own address.
- Nothing is saved or printed unless four witnesses, just read from their own tracks, have matched, and
  no sector that was compared has differed.
- Until four have matched, at most eight tracks are read. After a difference, no other pass begins.

**Your files:**
- The drive isn't started until a small file has been written in the folder, and removed again.
- A job replaces no file, and removes only files that it wrote.
- The image is saved only after its map, and the map isn't removed before the image.
- If saving fails, all that was written is removed, unless clearing up fails too.

## What's only tested
`stet test --scripts` tries these, mostly on generated disks, against plain models and the simulated
drive's own record.
- The job finds the rate, the spacing and the layout, and recovers every sector that can be read,
  apart from the limits above. That includes noting the headers, and choosing which retries are due.
- The checksum is CRC-16/CCITT. It always catches the simulator's damage, but it would miss about one
  in 65,536 heavily garbled readings.
- The map's grid and totals are right, it warns of guessed sector numbers, and it names the track where
  the first passes stopped.
- The job finds position 0, waits for the motor, alternates its directions, and counts its revolutions
  correctly. The simulated drive keeps to its timer and its clock, and stops the program if it's abused.
- A limit of revolutions changes nothing until it stops a pass.
- A resumed job reads the earlier map correctly, even an older version's, and refuses what it should.
  It compares every earlier sector that it can read, passes the right disk, goes on where the last job
  stopped, leaves finished tracks alone after the check, and ends with the look past the end.
- A folder that has an earlier rescue is refused, and a refused job leaves nothing in it. A folder with
  room for just the shortest map is accepted. Two jobs on one folder take turns.
- An image is whole and has its map even after a crash. The proofs about files rely on the library's
  calls doing as they say.

## Finding your way in the code
NOTES.md has the rules that this page leaves out. Each module in src/ begins by saying what it's for.

| To change | Start in |
|-|-|
| The command and its files | main.stet, results.stet |
| Which pass comes next | rescue.stet, schedule.stet |
| Working the drive | pass.stet, drive.stet, controller.stet |
| Working out the layout | track_spacing.stet, inference.stet |
| Resuming | resume.stet, check.stet, earlier.stet |
| The map | report.stet, map_writer.stet, map_reader.stet |
| Tests | jobs.tests to run a job, and main.tests to run the whole command |
