# Notes

## Open questions
- **Does probing count as a pass?** The spec limits passes, but the data rate has to be found before
  any pass can read. Here probing is part of a track's first pass, so the pass that finds the rate
  may last two revolutions, where any other lasts one.
- **Where does a disk end?** A track with no sector marks left looks like one that was never
  formatted. Here the count of cylinders is rounded up to a usual one (35, 40, 77 or 80), since a
  loss that's reported wrongly does less harm than one that's hidden. Some losses still aren't
  noticed, and the exit code can then be 0. Should a second look be spent on these, on every disk?
  - A second side that's silent on every seventh cylinder and at every glance between.
  - Last cylinders that are silent, if they begin exactly at one of those counts, or from position 80
    on. Only the first of them is tried from both directions, so a dead one can hide a later one.
  - Sectors that are gone from every track, if the rest are evenly spaced and numbered in a row, as
    when 5 to 8 are gone from eight with an interleave of 2.
- **Should a disk that seems blank be retried?** Here it gets one probe on each track, which can miss
  a disk that has only a few damaged tracks left. Retrying it would take up to 180 revolutions a round.
- **Should a sector be kept when the spacing is only a guess?** Past cylinder 0 its address can't be
  checked, so here it's zeros, and S on the map. That loses a good cylinder or two from a disk with
  hardly any others, or one that's changed in its first cylinders. The alternative is to keep those
  bytes, marked as doubtful, though they may belong elsewhere.
- **What should a changed disk leave?** Here the job saves what it had read from the first disk.

## Rules that must always hold
1. What I'm told was recovered is what was on my disk, in the right place: a sector counts only when
   its address and its checksum both agree.
2. No track is retried until every track has had a first pass.
3. No track gets more passes than I allowed. A pass reads no other track, and listens for one
   revolution at most, apart from probing and finishing its last sector.
4. If the disk is changed, the job ends, and nothing from the second disk gets into my image.
5. Every sector that wasn't recovered is on the map of losses, and exit code 0 means there are none.
6. An image that was rescued earlier is never overwritten.
7. The drive isn't abused: the head never hits a stop, nothing is read before the motor and the head
   are steady, and the motor is off at the end.

## Other rules that a user would notice
- A disk has one rate, one sector size and one range of sector numbers, with at least four sectors
  on a track, evenly spaced.
- Every position at the disk's spacing gets a first pass on both sides, even past its last cylinder.
  On side 1 until something has been heard there, except on every seventh cylinder, and from position
  80 on after a silent cylinder, that pass gives up after a quarter of a revolution of silence. A
  probe gives each rate the same quarter. So a damaged track may be missed by its first pass, which
  with `--passes 1` is its only one.
- Until a good header is read, only tracks where a mark was heard are retried. If none is ever read,
  there's a map but no image.
- The spacing is clear once there's a mark at an odd position, or two more cylinders' numbers fit one
  spacing than the other. Until then it's a guess, which a retry may change, and every position gets
  a first pass. The map warns of a guess.
- A sector that's gone from every track is noticed by timing: a track has the fewest slots that fit
  every gap and number heard. The sector's number is a guess: the range is taken to start at 1 if it
  can, and otherwise at the lowest number heard.
- The cylinder past the end gets a second pass, from the other direction, even on a healthy disk.
- The map doesn't count a pass that a disk change cut short.
- A job waits for any other that's using its folder.
- The count of revolutions includes spin-up and seeks. Simulated time takes no real time.
