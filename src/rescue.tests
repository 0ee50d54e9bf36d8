import ./controller { Controller }
import ./mechanism { revolution_time }
import ./simulator/description { Damage, Description }
import ./simulator/machine { Machine }
import ./simulator/samples { contents_of, machine_with, small, small_with }

// What the driver found, and what the simulated drive went through.
data Run { rescue: Rescue, machine: Machine }

fn run_on(described: Description) -> Run {
  var simulated = machine_with(described)
  rescue = with Controller = edit simulated { run() }
  expect not simulated.is_motor_on() and rescue.turning_time == simulated.turning_time
  Run { rescue, machine: simulated }
}

fn Run.layout(self) -> Layout { @rescue.layout else panic("no layout was found") }
fn Run.image(self) -> List<u8> { image(@rescue.findings, @layout()) }

fn Run.visits_to(self, position: mechanism.Position, side: mechanism.Side = 0) -> Int {
  @machine.visits.count(visit => visit.track == Track { position, side })
}

// The disk's contents, with zeros in the sectors at these places in the image.
fn contents_without(described: Description, lost: [Int]) -> List<u8> {
  var contents = contents_of(described)
  size = described.sector_size
  for index in lost { contents[index * size..(index + 1) * size].fill(0) }
  contents
}

const formats = [
  Description { rate: 250, cylinders: 40, spacing: 2, sides: 2, sectors: 9, sector_size: 512 },
  Description {
    rate: 250,
    cylinders: 35,
    spacing: 2,
    sides: 1,
    sectors: 16,
    sector_size: 256,
    first_sector: 0,
    interleave: 3,
  },
  Description {
    rate: 300,
    cylinders: 42,
    spacing: 2,
    sides: 1,
    sectors: 5,
    sector_size: 1024,
    first_sector: 193,
  },
  Description {
    rate: 500,
    cylinders: 77,
    sides: 1,
    sectors: 26,
    sector_size: 128,
    interleave: 6,
    skew: 2,
  },
  Description { rate: 1000, cylinders: 84, sides: 2, sectors: 4, sector_size: 128 },
]

test "a healthy disk of an unknown format is read whole, with one pass on each track" {
  described = formats[each(0..formats.size)]
  done = run_on(described)
  expect done.image() == contents_of(described)
  expect done.layout().rate.kilobits == described.rate
    and done.layout().spacing == described.spacing
  for position in 0..mechanism.position_count {
    passes = Int(position % described.spacing == 0)
    expect done.visits_to(position, 0) == passes and done.visits_to(position, 1) == passes
  }
}

// No driver could take less than a revolution for each track.
test "a healthy two-sided disk takes under 1.15 revolutions a track" {
  expect run_on(formats[0]).rescue.turning_time < 80 * revolution_time * 115 / 100
}

test "a blank second side adds a quarter of a revolution to each cylinder" {
  done = run_on(small)
  for visit in done.machine.visits.filter(visit => visit.track.side == 1) {
    expect visit.until - visit.from == revolution_time / 4
  }
}

test "a wrongly numbered cylinder is lost, and doesn't mislead the driver about spacing" {
  (spacing, cylinder) = each((1, 2), (2, 1))
  damage = Damage { fault: :wrong_cylinder, cylinders: (u8(cylinder), u8(cylinder)) }
  described = Description { ..small_with([damage]), spacing }
  expect run_on(described).image()
    == contents_without(described, List.filled_by(5, i => 5 * cylinder + i))
}

test "the layout is found although the first and last cylinders are blank" {
  described = small_with([
    Damage { fault: :erased, cylinders: (0, 3) },
    Damage { fault: :erased, cylinders: (34, 34) },
  ])
  lost = List.filled_by(20, i => i) + List.filled_by(5, i => 170 + i)
  expect run_on(described).image() == contents_without(described, lost)
}

test "a blank disk has no layout, after one pass everywhere" {
  done = run_on(small_with([Damage { fault: :erased }]))
  expect done.rescue.layout is none and done.machine.visits.size == mechanism.track_count
}
