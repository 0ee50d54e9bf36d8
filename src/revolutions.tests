// Jobs with a limit of revolutions, judged by the simulated drive's own record.
import ./earlier { Earlier }
import ./jobs { Run, earlier_of, run_job }
import ./map_reader
import ./mechanism { revolution_time }
import ./report
import ./rescue { RevolutionLimit }
import ./resume
import ./simulator/description { Damage, Description }
import ./simulator/drawn { DrawnDisk }
import ./simulator/machine { Visit }
import ./simulator/samples { contents_of, small, small_with }

// The map and any image.
fn Run.results(self) -> (Text, List<u8>?)? {
  job = try @job
  (report.map(job), job.layout.map(layout => rescue.image(job.findings, layout)))
}

// How long the disk had turned after this many passes, which is when the next seek would begin.
fn Run.turned_after(self, passes: Int) -> Int {
  if passes == 0 { return mechanism.spin_up_time }
  @visits()[passes - 1].until - (@machine.now - @machine.turning_time)
}

// A plain model: the job makes each pass of one with no limit that begins in time, and then stops.
fn expect_same_until_limit(limited: Run, free: Run, revolutions: Int) {
  var passes = 0
  while passes < free.visits().size and free.turned_after(passes) < revolutions * revolution_time {
    passes += 1
  }

  expect limited.visits() == free.visits()[..passes]
  if passes == free.visits().size {
    expect limited.results() == free.results()
    return
  }

  expect limited.machine.turning_time == free.turned_after(passes)
  (map, image) = limited.results() else return
  expect map.starts_with("The job reached its limit of revolutions.\n")
  expect if image is none {
    map_reader.is_without_layout(map)
  } else {
    map_reader.read(map) is not none
  }
}

// Sector 2 is bad on four cylinders in a row.
const scratched = small_with([Damage { fault: :bad_data, cylinders: (3, 6), sectors: (2, 2) }])

test "each limit gives the passes that begin in time, and no others" {
  described = each(small, scratched, Description { ..scratched, sides: 2, spacing: 1 })
  free = run_job(described)
  for revolutions in 1..=free.machine.turning_time / revolution_time + 1 {
    expect_same_until_limit(run_job(described, revolutions: revolutions), free, revolutions)
  }
}

test "a limit gives the passes that begin in time, whatever the clues to the spacing" {
  set_time_limit(120s)
  described = drawn.each_remnant().description()
  free = run_job(described)
  for revolutions in [4, 6, 9, 50, 90] {
    expect_same_until_limit(run_job(described, revolutions: revolutions), free, revolutions)
  }
}

test "a limit gives the passes that begin in time, on a disk of any format" (
  disk: DrawnDisk,
  drawn_limit: u8,
) {
  set_time_limit(120s)
  (described, revolutions) = (disk.description(), 1 + Int(drawn_limit))
  expect_same_until_limit(
    run_job(described, revolutions: revolutions),
    run_job(described),
    revolutions,
  )
}

// Each probe takes just a revolution, so some passes end on a whole number of them.
test "a count that's exactly the limit stops the next pass" {
  blank = small_with([Damage { fault: :erased }])
  free = run_job(blank)
  var ties = 0
  for passes in 0..free.visits().size {
    if free.turned_after(passes) % revolution_time != 0 { continue }
    revolutions = free.turned_after(passes) / revolution_time
    expect run_job(blank, revolutions: revolutions).visits().size == passes
    ties += 1
  }

  expect ties > 0
}

test "a limit that the spin-up reaches allows no pass" {
  expect run_job(small, revolutions: each(1, 2)).map() == """
    The job reached its limit of revolutions.
    No sector header could be read in 2.5 revolutions.

    """
}

test "the largest limit is as good as none" {
  expect run_job(scratched, revolutions: Int.max_value()).results() == run_job(scratched).results()
}

test "a disk that's changed during the last pass allowed is reported as changed" {
  end = run_job(small, revolutions: 20).machine.now
  changed = run_job(Description { ..small, swap_after_ms: u32(end / 1000) }, revolutions: 20)
  expect changed.map().starts_with("The disk was changed") and not changed.map().contains("limit")
}

test "a resumed job counts only its own revolutions" {
  earlier = earlier_of(scratched)
  free = run_job(scratched, earlier: earlier)
  for revolutions in 3..20 {
    limited = run_job(scratched, revolutions: revolutions, earlier: earlier)
    expect limited.job is not none
    expect_same_until_limit(limited, free, revolutions)
  }
}

// With one witness on a track, the check takes four passes.
test "a limit that stops the check leaves no results" {
  worn = small_with([Damage { fault: :bad_data, cylinders: (20, 34), sectors: (2, 5) }])
  earlier = earlier_of(scratched)
  free = run_job(worn, earlier: earlier)
  for revolutions in 1..12 {
    limited = run_job(worn, revolutions: revolutions, earlier: earlier)
    expect (limited.job is none) == (limited.visits().size < 4)
    expect_same_until_limit(limited, free, revolutions)
  }
}

// What several jobs in a row have saved, and all that they did to the disk.
data Chain { latest: Earlier, visits: List<Visit> }

fn Chain.new(described: Description, revolutions: RevolutionLimit) -> Chain {
  first = run_job(described, revolutions: revolutions)
  Chain { latest: first.saved(), visits: first.visits() }
}

fn Chain.resume(edit self, described: Description, revolutions: RevolutionLimit?) {
  expect resume.refusal(@latest, 5) is none
  next = run_job(described, revolutions: revolutions, earlier: @latest)
  @latest = next.saved()
  @visits.extend(next.visits())
}

fn Chain.visits_to(self, track: mechanism.Track) -> Int {
  @visits.count(visit => visit.track == track)
}

test "wherever the limit stops the first passes, a resumed job gets the rest of the disk" {
  set_time_limit(120s)
  (cylinders, spacing, sides) = each((35, 2, 1), (42, 2, 1), (40, 2, 2), (80, 1, 1))
  described = Description { ..small, cylinders, spacing, sides }
  for revolutions in 9..140 {
    var chain = Chain.new(described, revolutions)
    if chain.latest.summary.ending is :out_of_revolutions { chain.resume(described, none) }
    expect chain.latest.image.value == contents_of(described)
    expect resume.refusal(chain.latest, 5) == :finished
  }
}

// Going over the blank side from its start each time would use up the whole limit.
test "short jobs in a row get to the end, and don't read the tracks outside the layout again" {
  described = Description { ..small, cylinders: 40 }
  var chain = Chain.new(described, 8)
  for _ in 0..40 {
    if chain.latest.summary.first_unread is not none { chain.resume(described, 8) }
  }

  expect resume.refusal(chain.latest, 5) == :finished
    and chain.latest.image.value == contents_of(described)
  for position in 0..mechanism.position_count by 2 {
    expect chain.visits_to(mechanism.Track { position, side: 1 }) == 1
  }
}

test "a side that only a later job finds is retried from its start, with its first passes counted" {
  damage = Damage { fault: :erased, side: 1, cylinders: (0, 13) }
  described = Description { ..small, sides: 2 }
  var chain = Chain.new(Description { ..described, damage: [damage] }, 15)
  expect chain.latest.layout().sides == 1
  chain.resume(described, none)
  expect chain.latest.image.value == contents_of(described)
  for track in chain.latest.layout().tracks() {
    expect chain.latest.pass_count(track) == chain.visits_to(track)
  }
}

test "after a limit that only stopped retries, no first pass is made again" {
  var chain = Chain.new(scratched, 66)
  expect chain.latest.summary.ending is :out_of_revolutions
  before = chain.visits.size
  chain.resume(small, none)
  expect chain.visits[before..].map(visit => visit.track.position / 2).sorted()
    == [3, 4, 5, 6, 34, 35]
  expect chain.latest.summary.ending is :finished and chain.latest.image.value == contents_of(small)
}

test "a limit after a disk change keeps what's unread for the next job" {
  described = Description { ..small, cylinders: 40 }
  var chain = Chain {
    latest: earlier_of(Description { ..described, swap_after_ms: each(3000, 10_900) }),
    visits: [],
  }

  chain.resume(described, each(5, 15))
  chain.resume(described, none)
  expect chain.latest.image.value == contents_of(described)
}

test "short jobs in a row get every sector that reads from only one direction" {
  set_time_limit(120s)
  unless_moving = each(mechanism.Direction.all)
  described = Description {
    rate: 500,
    cylinders: 80,
    sides: 2,
    sectors: 18,
    sector_size: 512,
    damage: [Damage { fault: :bad_data, cylinders: (20, 49), sectors: (3, 5), unless_moving }],
  }

  var chain = Chain.new(described, 20)
  while resume.refusal(chain.latest, 5) is none { chain.resume(described, 20) }
  expect chain.latest.summary.recovered_count() == 2880
  expect chain.latest.image.value == contents_of(described)
}

// Why a disk's last cylinders are silent: until it's cleaned, or unless the head moves one way.
type Silence = dirt | one_way(mechanism.Direction)

test "however a disk's end was hidden and its jobs were stopped, it's whole when none is left" (
  silence: Silence,
  silent_cylinders: u8,
  shape: u8,
  sides: description.Sides,
  first_passes: u8,
  first_limit: u8?,
  later_limit: u8?,
) {
  set_time_limit(120s)
  shapes: [(Int, mechanism.Spacing)] = [(40, 2), (41, 2), (42, 2), (77, 1), (80, 1), (83, 1)]
  (cylinders, spacing) = shapes[shape % shapes.size]
  silent = Damage {
    fault: :erased,
    cylinders: (u8(cylinders - 1 - silent_cylinders % (cylinders - 20)), 255),
    unless_moving: if silence is :one_way(direction) { direction } else { none },
  }

  before = Description { ..small_with([silent]), cylinders, spacing, sides }
  after = if silence is :dirt { Description { ..before, damage: [] } } else { before }
  passes = 1 + first_passes % 4
  first = run_job(before, passes, revolutions: first_limit.map(limit => 10 + Int(limit)))

  // With no sign of the silent cylinders, a first job that did all it might has to be believed.
  is_unnoticed = first.rescue().ending is :finished and report.is_all_recovered(first.rescue())
  if is_unnoticed and (silence is :dirt or passes == 1) { return }

  var chain = Chain { latest: first.saved(), visits: [] }
  while resume.refusal(chain.latest, 5) is none {
    chain.resume(after, later_limit.map(limit => 10 + Int(limit)))
  }

  expect chain.latest.summary.ending is :finished and chain.latest.image.value == contents_of(after)
}
