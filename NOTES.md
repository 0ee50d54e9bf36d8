# Notes

## Rules that must always hold
1. What I'm told was recovered is what was on my disk, in the right place: a sector counts only when
   its address and its checksum both agree.
2. No track is retried until every track has had a first pass, in this job or an earlier one. A check
   pass is no retry: while any track is unread, it takes nothing new, unless it's its track's first.
3. No track gets a pass once its count, the earlier map's included, has reached what I allowed. A pass
   reads no other track, and listens for one revolution at most, apart from probing and finishing its
   last sector.
4. If the disk is changed, the job ends, and nothing from the second disk gets into my image.
5. Every sector that wasn't recovered is on the map of losses, and exit code 0 means that there are
   none, and that my limit of revolutions stopped nothing.
6. No file that was there before the job, whatever its name, is ever changed or removed.
7. The drive isn't abused: the head never hits a stop, nothing is read before the motor and the head
   are steady, and the motor is off at the end.
8. The drive isn't started for a folder that I can't write to.
9. An image is never left without its map.
10. Every sector that an earlier rescue recovered is in the resumed job's image, unchanged, at its own
    address.
11. Nothing is added from a disk that hasn't passed the check, and sectors that are alike in my earlier
    image never vouch for a disk.
12. No pass begins, nor the seek to it, once the job has turned the disk as often as I allowed. A limit
    that stops no pass changes nothing in the image, the map or the exit code.

## Other rules that a user would notice
- A disk has one rate, one sector size and one range of sector numbers, with at least four sectors
  on a track, evenly spaced.
- Probing for the data rate is part of a track's first pass.
- First passes arrive moving outward at positions 0 and 1, inward at 2 and 3, and so on. A track's
  later passes alternate.
- A disk ends at the last cylinder where a mark was heard, rounded up to a usual count (35, 40, 77 or
  80), since a loss that's reported wrongly does less harm than one that's hidden.
- Every position at the disk's spacing gets a first pass on both sides, even past its last cylinder,
  in one job or another. On side 1 until something has been heard there, except
  on every seventh cylinder, and from position 80 on after a silent cylinder, that pass gives up
  after a quarter of a revolution of silence. A probe gives each rate the same quarter. So a damaged
  track may be missed by its first pass, which with `--passes 1` is its only one.
- Until a good header is read, only tracks where a mark was heard are retried, so a disk that seems
  blank isn't. If none is ever read, there's a map but no image.
- The spacing is clear once there's a mark at an odd position, or two more cylinders' numbers fit one
  spacing than the other. Until then it's a guess, which a retry may change, and every position gets
  a first pass. The map warns of a guess, and under one, sectors past cylinder 0 are zeros, marked S.
- A sector that's gone from every track is noticed by timing, on either side: a track has the fewest
  slots that fit every gap and number heard. The sector's number is a guess: the range is taken to
  start at 1 if it can, and otherwise at the lowest number heard.
- The cylinder past the end gets a second pass, from the other direction, even on a healthy disk, if
  the limits allow. A first job makes it in its first round of retries. No job spends more looks than
  that on finding where a disk ends.
- After a disk change, what came from the first disk is saved. The map doesn't count a pass that the
  change cut short.
- The small file that tries the folder is shorter than any map, but has a name of 39 bytes, which the
  folder's path must leave room for. A folder that the job made stays, even if nothing is saved in it.
- A job waits for any other that's using its folder.
- The count of revolutions includes spin-up and seeks. Simulated time takes no real time.
- Spin-up takes 2.5 revolutions, so a limit of 1 or 2 turns the disk that far and makes no pass.
- If the limit leaves tracks unread, the map names the first of them, and warns that the disk may have
  more. Its legend for `?` then doesn't speak of a disk change.

### In a resumed job
- EARLIER is refused before FOLDER is looked at or made. It isn't locked, and a link that leads its
  map or its image out of the folder is refused.
- A map is one that this program could write if drawing it again gives the same bytes, its layout is
  one that a job could find, and its symbols agree with its passes and warnings.
- A track with a count of 0 is unread, even if the pass that was cut short got all of its sectors.
- After a limit that left tracks unread, the first passes go on from the track that the map names.
  Tracks before it that are outside the layout count as having had one pass.
- The look past the end comes last even in the job that finishes the first passes. It only covers the
  layout's sides.
- A check pass lasts a whole revolution, and the direction changes with each cylinder. Over a track
  whose count is 0 it's the first pass, and takes what it can read, marked `.`. Any other takes what
  it can, marked `+`, once no track is unread. Until then, a lost sector that it could have taken
  keeps the earlier map's symbol, or is `H` if that map didn't list it.
- A retry of a track that this job's check has read comes from the opposite direction to the check's.
- An older version's map may lack the warning about sector numbers, or have `?` beside a count above 0,
  which is a loss to retry.
- A check that `--revolutions` stops has ended short: nothing is saved, the exit code is 5, and no map
  counts its passes.
- The check has passed once a fourth witness matches, even if the disk is changed later in that pass.
- The rate, the spacing and the sector size are the earlier map's. Cylinders, sides and slots on a
  track are never fewer than it has, and its sector numbers stand until what's heard contradicts them.
  If no layout fits both that map and what's heard, it isn't the same disk, and the exit code is 5.
- The earlier layout's tracks count as formatted, so none of them gets only a glance.
- The total of revolutions is the earlier map's figure plus this job's, as each is printed.
