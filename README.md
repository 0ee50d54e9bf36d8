# Patient Floppy Drive Driver

Rescues an old floppy disk of unknown format, in a simulated drive. It works the motor and head
through an invented controller's registers and interrupts, and learns the data rate, track spacing
and layout from the sector headers. It takes sectors as they pass, and retries the difficult ones
later, from alternate directions. A healthy 1.44 MB disk takes 179 revolutions for its 160 tracks.

    stet build
    tmp/main disks/letters.json tmp/rescued

That saves tmp/rescued/disk.img, which has the sectors in order of cylinder, side and number, and
tmp/rescued/map.txt, which it also prints:

    250 kbit/s, 40 double-spaced cylinders, 2 sides, sectors 1-9 of 512 bytes
    Recovered 715 of 720 sectors in 120.8 revolutions.

    cylinders  side 0     passes  side 1     passes
            0  +++.+....       4  .........       1
            1  .+++++.++       3  .........       1
         2-10  .........       1  .........       1
           11  ..++++...       2  ..++++...       2
        12-19  .........       1  .........       1
        20-22  .........       1  ......H..       5
        23-29  .........       1  .........       1
           30  .D.......       5  .........       1
        31-38  .........       1  .........       1
           39  .........       1  ........A       5

    .  recovered on the first pass
    +  recovered on a retry
    D  data missing or with a bad checksum
    A  header gives another address
    H  header missing or with a bad checksum

    These bytes of the image were lost, and are zeros:
      192000-192511
      201216-201727
      210432-210943
      276992-277503
      368128-368639

`--passes N` is the most passes that any track may get, 5 by default. `--revolutions N` limits the
whole job's wear. `--contents FILE` puts your own bytes on the simulated disk, where each sector
otherwise holds a label.

| Exit code | Meaning |
|-|-|
| 0 | Every sector of the layout that was found is recovered, by this job or an earlier one, and `--revolutions` stopped nothing |
| 1 | Some were lost, no layout was found, or `--revolutions` stopped a pass |
| 2 | The job didn't start: bad input, a rescue that can't be resumed, or the folder can't take a small file, or already has an image or a map |
| 3 | The results couldn't be saved. What was written is cleared up, so the same command can be run again |
| 4 | The disk was changed. What came before that is saved |
| 5 | A resumed job's disk wasn't shown to be the same one. Nothing is saved or printed |

The results are saved before the map is printed. If printing fails, the exit code is 101 in place of
0, or 141 if a pipe was closed. A job that exits with 1 or 4 may not report that failure.

An image is never there without its map. Only a crash, or a second failure while clearing up, can
leave a map without the image that it describes. Either can also leave a hidden file whose name
begins with `.draft-`. No job removes a file that it didn't make, so those stay until you remove
them, and a folder that has a map is refused.

## Going on from an earlier rescue
Read a fragile disk once, clean it, and go back for just what's missing. The same works after a disk
change, or a limit of revolutions.

    tmp/main disks/letters.json tmp/first --passes 1
    tmp/main disks/letters.json tmp/more --resume tmp/first

The first job recovers 696 sectors in 91.8 revolutions. The second only reads that job's image and
map, and saves new ones that cover both jobs, which can be resumed in turn. Its map begins:

    250 kbit/s, 40 double-spaced cylinders, 2 sides, sectors 1-9 of 512 bytes
    Recovered 715 of 720 sectors in 130.2 revolutions.
    This job added 19 sectors in 38.4 revolutions.

    cylinders  side 0     passes  side 1     passes
            0  +++.+....       5  .........       1
            1  .+++++.++       4  .........       1
         2-10  .........       1  .........       1
           11  ..++++...       2  ..++++...       2
        12-19  .........       1  .........       1
        20-22  .........       1  ......H..       5
        23-29  .........       1  .........       1
           30  .D.......       5  .........       1
        31-38  .........       1  .........       1
           39  .........       2  ........A       5

**The check** comes first, and took the second pass on cylinder 39 here. A *witness* is a sector that
was recovered earlier, isn't one byte repeated, and doesn't have the same bytes as another recovered
sector. Up to eight tracks that have one get a pass each, until four witnesses have matched: those
with fewest losses first, then fewest passes, then latest in the image. While any track is unread,
those passes take nothing new, except over a track whose count is 0, where it's the first pass.
Throughout the job, every earlier sector that a pass can read is compared. If one differs, or the
check ends short of four, the exit code is 5.

**Then** unread tracks are read, and tracks with losses are retried. `--passes` limits the earlier
map's count plus this job's, the check's included. Except for the check, the job first comes to a track
from the direction that one unbroken job would use for a pass of that number. Further passes alternate.

**Last,** when there's nothing else to retry, the cylinder past the end gets its second pass, if the
limits allow. If that look shows more of the disk, the job retries the new losses, and then looks past
the new end. A map has no counts outside its layout, so tracks there that had a first pass count as 1.
A later job may therefore repeat the look.

**A job is refused,** with exit code 2 and the first of these reasons, if:
1. The map or the image is missing, or isn't as this program could have written it.
2. The earlier spacing was a guess.
3. Nothing is left to read. If there are losses, raise `--passes`. If there are none, but the limit of
   revolutions stopped the look past the end, that's left to read, given `--passes 2` or more.
4. The tracks with a pass left have fewer than four witnesses, so the disk can't be checked.

## Limiting the whole job's wear
Say beforehand how many revolutions a fragile disk can take, as a whole number from 1 up. Without the
option there's no limit.

    tmp/main disks/letters.json tmp/short --revolutions 50

Once the job has turned the disk that often, spin-up and seeks included, no other pass begins, nor
the seek to it. A pass whose seek has begun is finished, so the total may be a little over. If that
stops a pass, the job saves what it has, and its map begins:

    The job reached its limit of revolutions.
    250 kbit/s, 35 double-spaced cylinders, 2 sides, sectors 1-9 of 512 bytes
    Recovered 375 of 630 sectors in 50.1 revolutions.

This disk has 40 cylinders, but the job didn't get far enough to see that. So the map also says:

    First passes stopped before cylinder 22, side 0, so the disk may have more than is shown here.

A job whose limit stops any pass exits with 1, even if the map shows no loss, and the pass was only the
look past the end. A resumed job goes on from there, and a limit that it's given counts only its own
revolutions:

    tmp/main disks/letters.json tmp/longer --resume tmp/short --revolutions 50

## Limits
- Probing is part of a track's first pass, so the pass that finds the data rate may last two
  revolutions, where any other lasts one.
- A track with no sector marks left looks like one that was never formatted. So these losses aren't
  noticed, and the exit code can then be 0:
  - A second side that's silent on every seventh cylinder and at every glance between.
  - Last cylinders that are silent, if they begin exactly at a usual count (35, 40, 77 or 80), or from
    position 80 on. Only the first of them is tried from both directions, so a dead one can hide a
    later one.
  - Sectors that are gone from every track, if the rest are evenly spaced and numbered in a row, as
    when 5 to 8 are gone from eight with an interleave of 2.
- A disk that seems blank gets one probe on each track and no retries, which can miss a disk that has
  only a few damaged tracks left.
- When the spacing is only a guess, sectors past cylinder 0 are zeros, marked S, since their addresses
  can't be checked. That loses a good cylinder or two from a disk with hardly any others, or from one
  that's changed in its first cylinders.
- A first or last sector that's gone from every track has a number that can only be guessed. A disk
  with sectors 0-4 and no 0 looks just like one with 1-5 and no 5. So when the first or the last number
  is `H` or `?` on every track, the map has this line before its "Recovered" line:

      The sector numbers are a guess, so every sector may be out of place in the image.

- After a disk change, only what had come from the first disk is saved, and that disk may have more
  than its map shows.
- A limit of revolutions can be too small to be of use:
  - Spin-up takes 2.5 revolutions, even if the limit is 1 or 2.
  - A job that's stopped before the spacing is clear can't be resumed. On a healthy disk, 10
    revolutions are enough for that.
  - A resumed job that's stopped before its check has passed saves nothing, with exit code 5.
  - Each resumed job begins the look past the end afresh, so one job has to fit in its check and the
    whole look before the exit code can be 0.
- A FOLDER whose path ends in `/.` is refused, even if it could take the results.
- Room for the image isn't checked before the job, since its size isn't known yet.
- When resuming:
  - Another disk with the same bytes where they're compared passes the check. The right disk can fail
    it, if its best eight tracks hardly read.
  - The earlier image is trusted. It has no checksums, so a change to it is only noticed in a lost
    range, or in a sector that happens to be compared.
  - A map has no directions, and the check chooses its own. So on a track that a check has read, two
    passes in a row may come from the same direction.
  - After a disk change, a map doesn't say which tracks outside its layout had a first pass, so they all
    count as 0. After a limit that stopped the first passes, those before the track that the map names
    count as 1, and the rest as 0.
  - Once the first passes are done, no later job looks for a second side that was silent in them.
  - A `?` that an older version left beside a count above 0 stays until a retry reads that track.
  - A map has no timing, so a count of sectors is only fitted to the latest job's.

## Describing a disk
The JSON file is read only by the simulator. The driver sees nothing but src/controller.stet.

| Member | Meaning |
|-|-|
| `rate` | 250, 300, 500 or 1000 kbit/s |
| `cylinders`, `spacing` | How many, and 1 (the default) or 2 steps apart, within 84 positions |
| `sides` | 1 or 2 |
| `sectors`, `sector_size` | 4 or more that fit on a track, of 128, 256, 512 or 1024 bytes |
| `first_sector`, `interleave`, `skew` | Optional: 1, 1 and 0 |
| `swap_after_ms` | Optional: when another disk of the same format is put in |
| `damage`, `seed` | Optional: a list of faults, and the seed for their luck |

A `fault` is `bad_data`, `bad_header`, `no_data_mark`, `wrong_cylinder`, `wrong_side` or `erased`.
`cylinders` and `sectors`, each as `[first, last]`, and `side` narrow where it is. `percent` says how
often it shows, and `unless_moving` (`inward` or `outward`) names an approach that avoids it.

## What's proved
These hold whatever the controller answers. None says that a readable sector will be found, which is
only tested.

**Sectors**
- A sector is kept only if the checksums of its header and its data are both right, and only under the
  address in that header. A right checksum is never taken for a wrong one.
- Its data is the field that was read straight after that header, in a search that's set to end
  sooner than 128 bytes can pass. That's too soon for another sector's, if sectors don't overlap.
- A sector is kept only if the drive has said, since reading it, that the disk hasn't changed. Once
  it says otherwise, it gets no more commands, and the job ends as changed.

**Wear**
- No track gets a pass once its count, with any earlier map's, has reached `--passes`, and nothing is
  read outside a pass.
- No pass begins, nor its seek, once the driver's count of this job's revolutions has reached
  `--revolutions`. That the count agrees with the drive's own record is only tested.
- A job reports that it reached the limit only if that count has reached it and another pass was due.
  It only counts as finished if no other pass was due. Which retries are due is only tested.
- No track is retried until every track has had a first pass. A check pass that only compares is no
  retry, and is never a track's first pass.
- Every track gets a first pass, unless a disk change, a failed check or the limit ends the job.
- In those two rules, "every track" leaves out the odd positions once double spacing is clear, in this
  job or the earlier map. A resumed job takes the earlier map's word for which tracks have had one.
- A pass reads only the track that it's counted against, and what it finds is put down to no other.
  That goes by the side selected, and the steps commanded since the head was sent to position 0.
- A pass sets no search for a header to run past one revolution, by the controller's clock, so at
  most one sector is read after that. Until the rate is known, a pass first probes, with at most four
  searches of a quarter of a revolution. Only the pass that finds the rate does both.
- Counting steps from position 0, a seek never takes the head into a stop. It lets the head settle
  after its last step.
- A job that ends leaves the motor off.
- The drive isn't started until a small file has been written in the folder, and removed again.

**Resuming**
- The job goes on from the image in EARLIER, and from a reading of its map that gives the same text
  when it's drawn again.
- Every sector that this reading calls recovered is in the saved image, unchanged, at its own address.
- Nothing is saved or printed unless four different witnesses have matched, and no sector that was
  compared has differed. Otherwise the exit code is 5.
- A match is a sector that has just been read from the witness's own track, with no disk change, and
  that has the very bytes of the earlier image.
- Sectors that are alike in the earlier image never count as a match. Every other recovered sector is
  a witness, unless it's one byte repeated.
- Until four have matched, only the check's tracks are read, of which there are at most eight. After
  a difference, no other pass begins.

**What you get,** for the layout that the driver found. That this layout is the whole disk isn't
proved, even with exit code 0.
- The image has each sector in its own place and nothing else: the bytes that were recovered for
  that address, earlier or from the track where it belongs, or else a whole sector of zeros.
- A sector past cylinder 0 counts as recovered only if two cylinders' numbers were found to fit the
  spacing, or it's single spacing and an odd position has a mark. So one wrongly numbered cylinder
  can't vouch for itself. A resumed job takes the earlier map's word for it. Whether a number fits is
  only tested.
- When a layout is worked out, its count of sectors fits every gap that this job has noted between
  headers, on either side of any cylinder. Noting the gaps, whether one fits, and that the job ends
  with the layout from all of them are only tested.
- If any sector is lost, the map ends with byte ranges that cover every lost sector and nothing else.
- The symbol chosen for a sector is a loss just when the sector isn't recovered, and the cause that
  it gives agrees with the headers that were noted on its track, and with any earlier map. The exception
  is a sector that a check pass read well but couldn't take. It keeps the earlier map's symbol, or
  gets `H` if it had none, so its cause may be wrong.
- A sector is only shown as `?` if its track's count is 0, or the earlier map showed it so.
- The map says so if the disk was changed, if the limit of revolutions stopped a first pass, or if the
  driver counts the spacing as a guess.
- After a job, unless the check or printing fails, the exit code is the first of these that applies:
  - 3 if saving failed. With any other, the map was saved, and then the image if there's a layout.
  - 4 if the disk was changed.
  - 0 if there's a layout, none of its sectors is lost, and the limit of revolutions stopped no pass.
  - 1 otherwise.
- A file is only ever saved under a name that's free. One is removed only if it's the job's own
  draft, or has just been found to be the very file that the job wrote.
- The image gets its name only after the map is saved, and the map isn't removed before the image.
- If saving fails, all that was written for it is removed, unless clearing up fails too.

## What's only tested
- That the checksum is CRC-16/CCITT. Like any 16-bit checksum, it can miss about one in 65,536
  heavily garbled readings. The simulator's damage is of a kind that it always catches.
- Finding the rate, spacing and layout. A sector outside the layout that was found is in neither the
  image nor the map, and the exit code can then be 0. Limits, above, says what can be missed.
- That every sector which can be read is recovered, that the headers heard are noted, and that the
  map's grid and totals are drawn correctly. Disks of every rate and sector size, up to full tracks,
  are compared with a plain model.
- That the map warns when its sector numbers are a guess, and that a map which was saved without that
  line can still be resumed.
- Finding position 0, waiting for the motor, that retries alternate in direction, and how many
  revolutions a job takes. The tests read these from the simulated drive's own record.
- That a job with a limit of revolutions makes the same passes as one without until it stops, and
  that a limit which stops no pass changes nothing. Disks of any format are run both ways and
  compared.
- That the map names the track where the limit stopped the first passes, and that a resumed job goes
  on from there.
- In a resumed job: the refusals, working out a track's count from the earlier map, in its layout or
  outside it, the check's order and that it gives a track one pass, that the right disk
  passes it, that every earlier sector which can be read is compared, that finished tracks aren't
  read, and the map's totals. Disks of any format are cleaned, resumed and compared with a plain model.
- That a resumed job ends with the look past the end, and retries what that shows. Disks whose last
  cylinders are silent are rescued in jobs of any length, and have to come out whole.
- That a resumed job first comes to a track from the direction that one unbroken job would. Disks of
  any format are run both ways and compared.
- That the simulated controller keeps to its timer, its clock and the rest of src/controller.stet.
- That a folder with an earlier rescue is refused before the job starts, that one which could take
  the results isn't, that a refused job leaves nothing in it, and that two jobs take turns.
- That an image is whole and has its map even after a crash, and that the library's calls on files
  do as they say: a write that fails leaves no part, and none touches another file.

The simulated drive checks at run time that the head never hits a stop, and that nothing is read
before the motor and head are steady.
