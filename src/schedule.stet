// Decides which track gets the next pass, and counts the passes that each has had.
import ./drive { Drive }
import ./findings { Findings }
import ./layout
import ./mechanism { Direction, Spacing, Track, position_count, track_count }
import ./pass { Goal }

// Few disks are formatted from this position on.
const first_spare_position = 80

pub type Schedule {
  pub readonly spacing: Spacing? = none,  // It never changes once it's known.
  passes: List<Size> = List.filled(track_count, 0),
} where passes.size == track_count

pub data Turn { track: Track, approach: Direction, goal: Goal }

pub fn Schedule.new() -> Schedule { Schedule {} }

pub fn Schedule.passes_over(self, track: Track) -> Size { @passes[track.index()] }

pub fn Schedule.record(edit self, turn: Turn) { @passes[turn.track.index()] += 1 }

// Returns none when the job is done.
pub fn Schedule.next_turn(edit self, findings: Findings, drive: Drive) -> Turn? {
  // Even positions have cylinders at either spacing, so only they are read until it's known.
  if @spacing is none {
    if not layout.is_spacing_clear(findings) and @first_unread(2) is some(track) {
      return first_pass(track, findings, drive)
    }

    @spacing = layout.likely_spacing(findings)
  }

  first_pass(try @first_unread(try @spacing), findings, drive)
}

fn Schedule.first_unread(self, spacing: Spacing) -> Track? {
  for index, passes in @passes {
    track = Track { position: index / 2, side: index % 2 }
    if passes == 0 and track.position % spacing == 0 { return track }
  }

  none
}

fn first_pass(track: Track, findings: Findings, drive: Drive) -> Turn {
  // The approach changes with each cylinder, so that a disk which reads from only one direction
  // still shows its whole extent.
  approach = if track.position == drive.position { drive.arrived } else { drive.arrived.opposite() }

  is_likely_blank = track.position >= first_spare_position
    or (track.side == 1 and not findings.is_side_formatted(1))
  Turn { track, approach, goal: if is_likely_blank { :glance } else { :everything } }
}
