# Notes

## Rules that must always hold
1. What I'm told was recovered is what was on my disk, in the right place: a sector counts only when
   its address and its checksum both agree.
2. No track is retried until every track has had a first pass, in this job or an earlier one. A check
   pass is no retry: while any track is unread, it takes nothing new, unless it's its track's first.
3. No track gets a pass once its count, the earlier map's included, has reached what I allowed. A pass
   reads no other track, and listens for one revolution at most, apart from probing and finishing its
   last sector.
4. If the disk is changed, the job ends, and nothing from the second disk gets into my image.
5. Every sector that wasn't recovered is on the map of losses, and exit code 0 means that there are
   none, and that my limit of revolutions stopped nothing.
6. No file that was there before the job, whatever its name, is ever changed or removed.
7. The drive isn't abused: the head never hits a stop, nothing is read before the motor and the head
   are steady, and the motor is off at the end.
8. The drive isn't started for a folder that I can't write to.
9. An image is never left without its map.
10. Every sector that an earlier rescue recovered is in the resumed job's image, unchanged, at its own
    address.
11. Nothing is added from a disk that hasn't passed the check, and sectors that are alike in my earlier
    image never vouch for a disk.
12. No pass begins, nor the seek to it, once the job has turned the disk as often as I allowed. A limit
    that stops no pass changes nothing in the image, the map or the exit code.

## Other rules that a user would notice
README.md explains the terms. A *mark* is the start of a header, which is heard even if the header is bad.

### In any job
- A disk has one rate, one sector size and one range of sector numbers, with at least four sectors
  on a track, evenly spaced.
- Probing for the data rate gives each rate a quarter of a revolution, and is part of a first pass.
- First passes arrive moving outward at positions 0 and 1, inward at 2 and 3, and so on.
- Every position at the disk's spacing gets a first pass on both sides, even past its last cylinder.
  That pass is a *glance*, which gives up after a quarter of a revolution of silence, from position 80
  on after a silent cylinder, and on side 1 until a mark is heard there, except on every seventh cylinder.
- A disk's length, before it's rounded up, goes by the last cylinder where a mark was heard.
- Until a good header is read, only tracks where a mark was heard are retried. If none is ever read,
  there's a map but no image.
- The spacing is clear once there's a mark at an odd position, or two more cylinders' numbers fit one
  spacing than the other. Until then it's a guess, which a retry may change.
- A track has the fewest sectors that fit every number heard, and every gap between marks, on either
  side. If some numbers weren't heard, the range starts at 1 if it can, or else at the lowest one heard.
- The map warns of the sector numbers just when the first or the last is `H` or `?` on every track.
- The look past the end is one more pass on each of the layout's sides, from the other direction. Even a
  healthy disk gets it, if the limits allow. A first job makes it in its first round of retries.
- The map doesn't count a pass that a disk change cut short.
- A job only writes `?` on a track whose count is 0, or where the earlier map had it. The legend blames a
  disk change, unless the map says where the limit of revolutions stopped the first passes.
- The count of revolutions includes spin-up and seeks, so a limit of 1 or 2 makes no pass. Simulated
  time takes no real time.
- The small file that tries the folder is shorter than any map, but has a name of 39 bytes, which the
  folder's path must leave room for. A folder that the job made stays, even if nothing is saved in it.

### Whether a rescue can be resumed
- The first reason to refuse that applies, in README.md's order, is the one given. That's before FOLDER
  is looked at or made. EARLIER isn't locked, and a link that leads its map or image out of it is refused.
- A map is spoiled unless drawing it again gives the same bytes, its layout is one that a job could find,
  and its symbols agree with its passes and warnings. An image is spoiled if it has the wrong size, or
  more than zeros in a lost range.
- An older version's map may lack the warning about sector numbers, or have `?` beside a count above 0,
  which is a loss to retry.
- If nothing is lost or unread, but the limit of revolutions stopped the look past the end, that look is
  left to read, given `--passes 2` or more.

### In a resumed job
- A track with a count of 0 is unread, even if the pass that was cut short got all of its sectors.
- A map has no counts outside its layout, so tracks there count as 1, and a later job may repeat the look
  past the end. They count as 0 after a disk change, or from the track where first passes stopped.
- The check gives one pass each to tracks that have a witness and a pass left: those with fewest losses
  first, then fewest passes, then latest in the image. Each pass lasts a whole revolution, and the
  direction changes with each cylinder, whichever way an earlier job came.
- Over an unread track, a check pass is the first pass, and what it takes is `.`. Over any other, what it
  takes is `+`. A sector that it may not take yet keeps the earlier map's symbol, or is `H` if it had none.
- The check has passed once a fourth witness matches, even if the disk is changed later in that pass.
- After the check come the unread tracks, then the retries, and last the look past the end. If that shows
  more of the disk, the job retries the new losses, and then looks past the new end.
- The job first comes to a track from the direction that one unbroken job would use for a pass of that
  number. If its check has read the track, the retry comes from the opposite direction to the check's.
- The rate, the spacing and the sector size are the earlier map's. Cylinders, sides and sectors on a
  track are never fewer than it has, and its sector numbers stand until what's heard contradicts them.
  Only this job's timing is known. If no layout fits both that map and what's heard, the exit code is 5.
- The earlier layout's tracks count as formatted, so none of them gets only a glance.
- The total of revolutions is the earlier map's figure plus this job's, as each is printed.
