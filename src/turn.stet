// One pass as it's planned: which track, from which direction, and what for.
import ./mechanism { Direction, Track, revolution_time }

pub data Turn { track: Track, approach: Direction, goal: Goal }

type ListeningTime = Int where it <= revolution_time

pub type Goal =
  | everything
  | glance                // everything, unless the track starts out silent
  | retry(ListeningTime)  // the sectors that begin within this time
  | compare               // nothing new: it only compares an earlier rescue's sectors, as all do

// The most passes that any track may get.
pub type PassLimit = Int where it >= 1, "must be at least 1"
