// The one way for a test to run a job, short of running the whole command. Every job is checked
// against the rules on wear, by the simulated drive's own record.
import ./controller { Controller }
import ./earlier { Earlier }
import ./layout { Layout }
import ./mechanism { Direction, Track, revolution_time }
import ./report
import ./rescue { Rescue, RevolutionLimit }
import ./resume
import ./simulator/description { Description }
import ./simulator/machine { Machine, Visit }
import ./simulator/samples { machine_holding, machine_with }
import ./turn { PassLimit }

// What the driver found, and what the simulated drive went through. There's no job if the disk
// wasn't shown to be the same.
pub data Run { job: Rescue?, machine: Machine }

// The options are the command's, with its defaults. Without contents, each sector has a label.
pub fn run_job(
  described: Description,
  passes: PassLimit = 5,
  revolutions: RevolutionLimit? = none,
  earlier: Earlier? = none,
  contents: [u8]? = none,
) -> Run {
  var used = match contents {
    some(bytes) => machine_holding(described, bytes)
    none => machine_with(described)
  }

  job: Rescue? = with Controller = edit used {
    rescue.run(passes, earlier, revolutions) catch rescue.NotSameDisk(_) { none }
  }

  done = Run { job, machine: used }
  done.expect_gentle(passes, earlier)
  match earlier {
    none => done.expect_first_passes(described)
    some(before) => done.expect_one_look_outside(before)
  }

  done
}

// A first job's results, for a test that goes on from them.
pub fn earlier_of(described: Description, passes: PassLimit = 1) -> Earlier {
  run_job(described, passes).saved()
}

pub fn Run.rescue(self) -> read Rescue { @job else panic("the disk didn't pass the check") }
pub fn Run.layout(self) -> Layout { @rescue().layout else panic("no layout was found") }
pub fn Run.image(self) -> List<u8> { rescue.image(@rescue().findings, @layout()) }
pub fn Run.map(self) -> Text { report.map(@rescue()) }

// What a later job would read from this one's folder.
pub fn Run.saved(self) -> Earlier { resume.parse(@map(), @image()) }

// One for each pass, in order.
pub fn Run.visits(self) -> [Visit] { @machine.visits }

// The cylinder of each pass, on a double-spaced disk.
pub fn Run.cylinders(self) -> List<Int> { @visits().map(visit => visit.track.position / 2) }

// The motor is left off, and the job knows how long it ran. No track gets more passes than it's
// allowed, or two in a row from one direction.
fn Run.expect_gentle(self, passes: PassLimit, earlier: Earlier?) {
  expect not @machine.is_motor_on()
  if @job is some(job) { expect job.turning_time == @machine.turning_time }

  var approaches = Map<Track, List<Direction>>()
  for visit in @visits() {
    edit before = approaches.get_or_insert(visit.track, [])
    expect (earlier?.pass_count(visit.track) else 0) + before.size < passes
    expect before.last() != visit.arrived
    before.push(visit.arrived)
  }

  // A pass may run over to finish a sector. The one that finds the rate may be twice as long, but a
  // resumed job knows the rate already.
  times = @visits().map(visit => visit.until - visit.from)
  expect times.count(time => time > revolution_time * 5 / 4) <= Int(earlier is none)
  expect times.all(time => time <= revolution_time * 9 / 4)
}

// A first job makes no first pass after a retry. If it finishes, it has read each of the disk's
// true tracks, whatever it took the spacing to be.
fn Run.expect_first_passes(self, described: Description) {
  var visited = Set<Track>(), has_retried = false
  for visit in @visits() {
    if visited.has(visit.track) { has_retried = true } else { expect not has_retried }
    visited.add(visit.track)
  }

  if @rescue().ending is not :finished { return }
  for cylinder in 0..described.cylinders {
    for side in 0..described.sides {
      expect visited.has(Track { position: cylinder * described.spacing, side })
    }
  }
}

// With no first passes left, a resumed job only leaves its layout at the very end, to look past it
// once.
fn Run.expect_one_look_outside(self, earlier: Earlier) {
  if earlier.summary.ending is :disk_changed or earlier.summary.first_unread is not none { return }
  (visits, found) = (@visits(), @job?.layout else earlier.layout())
  start = visits.find_where(visit => found.find_track(visit.track) is none) else return
  looks =
    List.filled_by(found.sides, side => Track { position: found.cylinders * found.spacing, side })
  expect visits[start..].map(visit => visit.track) == looks.first_items(visits.size - start)
}
