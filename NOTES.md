# Notes

## Open questions
- **Does probing count as a pass?** The spec limits passes, but the data rate has to be found before
  any pass can read. Here probing is part of a track's first pass, so the pass that finds the rate
  may last two revolutions, where any other lasts one.
- **Where does a disk end?** A track with no sector marks left looks like one that was never
  formatted. Here the count of cylinders is rounded up to a usual one (35, 40, 77 or 80), since a
  loss that's reported wrongly does less harm than one that's hidden. A side with no marks at all, or
  a dead end that begins exactly at one of those counts, still can't be noticed.

## Rules that must always hold
1. What I'm told was recovered is what was on my disk, in the right place: a sector counts only when
   its address and its checksum both agree.
2. No track is retried until every track has had a first pass.
3. No track gets more passes than I allowed.
4. If the disk is changed, the job ends, and nothing from the second disk gets into my image.
5. Every sector that wasn't recovered is on the map of losses.
6. An image that was rescued earlier is never overwritten.
7. The drive isn't abused: the head never hits a stop, nothing is read before the motor and the head
   are steady, and the motor is off at the end.
