import ./earlier { Earlier }
import ./fields { Address }
import ./jobs { earlier_of, run_job }
import ./simulator/description { Damage, Description }
import ./simulator/samples { contents_of, machine_holding, machine_with, small, small_with }
import ./simulator/machine

const track = Track { position: 6, side: 0 }
const sector_time = 178 * 32  // from a header's mark to the end of its data

fn address_of(number: Int) -> Address {
  Address { cylinder: 3, side: 0, number: u8(number), size_code: 0 }
}

data Heard { rate: Rate?, log: TrackLog, time: Int }

// Makes one pass over cylinder 3, in which the rate may be known already.
fn one_pass(described: Description, goal: Goal = :everything, rate: Rate? = :k250) -> Heard {
  with Controller = machine_with(described) {
    var drive = Drive.new(), findings = Findings.new()
    findings.rate = rate
    drive.start()
    make_pass(edit drive, edit findings, track, :inward, goal)
    [visit] = Controller.visits else panic("a pass is one visit")
    Heard { rate: findings.rate, log: findings.on(track), time: visit.until - visit.from }
  }
}

fn Heard.numbers(self) -> List<Int> {
  [1, 2, 3, 4, 5].filter(number => @log.sector_at(address_of(number)) is not none)
}

test "a healthy track takes one revolution, whatever its order" (interleave: u8, skew: u8) {
  heard = one_pass(Description { ..small, interleave, skew }, each(Goal.everything, :glance))

  // The last header comes after 196 ms, and its sector is read to the end.
  expect heard.time == 196_000 + sector_time
  for number in 1..=5 {
    sector = heard.log.sector_at(address_of(number)) else panic("it wasn't recovered")
    expect sector.bytes().starts_with("Ann, cylinder 3, side 0, sector {number} ")
  }
}

test "probing finds each rate, in less than one more revolution" {
  described = Description { ..small, rate: each(250, 300, 500, 1000), sectors: each(4, 5) }
  heard = one_pass(described, rate: none)
  expect heard.rate == described.data_rate() and heard.numbers().size == described.sectors
  expect heard.time <= 2 * revolution_time
}

test "a silent track takes a revolution, or a quarter at a glance" {
  blank = small_with([Damage { fault: :erased }])
  expect one_pass(blank).time == revolution_time and not one_pass(blank).log.is_formatted()
  expect one_pass(blank, :glance).time == revolution_time / 4
  expect one_pass(blank, rate: none).time == revolution_time
  expect one_pass(blank, rate: none).rate is none
}

// With no data mark, the next one to come is sector 3's, and it has a good checksum.
test "a damaged sector is left out, and costs its neighbors nothing" {
  heard = one_pass(small_with([Damage { fault: each(description.Fault.all), sectors: (2, 2) }]))
  expect heard.numbers() == [1, 3, 4, 5]
}

// The head arrives 36 ms before sector 3, and a sector comes every 40 ms.
test "a retry ends with the last sector that begins in its time" {
  described = small_with([Damage { fault: :bad_data, sectors: (4, 4) }])
  heard = one_pass(described, :retry(76_001))
  expect heard.numbers() == [3]
  expect heard.time == 76_000 + sector_time
}

// A rescue that lost sector 2 of each track.
fn earlier_without_sector_2() -> Earlier {
  earlier_of(small_with([Damage { fault: :bad_data, sectors: (2, 2) }]))
}

fn resumed_pass(earlier: Earlier, take simulated: machine.Machine, goal: Goal) -> Findings {
  with Controller = take simulated {
    var drive = Drive.new(), findings = Findings.new(earlier)
    drive.start()
    make_pass(edit drive, edit findings, track, :inward, goal)
    findings
  }
}

test "every kind of pass compares the earlier sectors, and all but one take a new sector" {
  goal = each(Goal.everything, :glance, :retry(revolution_time), :compare)
  found = resumed_pass(earlier_without_sector_2(), machine_with(small), goal)
  expect found.tally.matches == Set.of([1, 3, 4, 5].map(number => address_of(number)))
  expect not found.tally.has_difference and not found.needs_check()
  expect found.has_sector(track, address_of(2)) == (goal is not :compare)
}

// Sector 3 is the first to come.
test "a pass stops at a sector that differs by one bit, and the earlier bytes stay" {
  var contents = contents_of(small)
  contents[17 * 128 + each(0, 127)] ^= 1
  goal = each(Goal.everything, :retry(revolution_time), :compare)
  found = resumed_pass(earlier_without_sector_2(), machine_holding(small, contents), goal)
  expect found.tally.has_difference and found.on(track).headers.size == 1
  layout = found.earlier?.layout() else panic("the job was resumed")
  expect found.recovered(layout, address_of(3)) == contents_of(small)[17 * 128..18 * 128]
}

test "a sector that has been damaged since neither matches nor differs" {
  damaged = small_with([Damage { fault: each(description.Fault.all), sectors: (4, 4) }])
  found = resumed_pass(earlier_without_sector_2(), machine_with(damaged), :compare)
  expect found.tally.matches.size == 3 and found.needs_check() and not found.tally.has_difference
}

test "one byte repeated is no witness, but it's still compared" {
  earlier = run_job(small, passes: 1, contents: []).saved()
  same = resumed_pass(earlier, machine_holding(small, []), :compare)
  expect same.tally.matches.is_empty() and not same.tally.has_difference
  expect resumed_pass(earlier, machine_with(small), :compare).tally.has_difference
}
