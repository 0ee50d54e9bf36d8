import ./jobs { Run, run_job }
import ./mechanism { Direction, revolution_time }
import ./report
import ./simulator/description { Damage, Description, Fault }
import ./simulator/drawn { DrawnDisk }
import ./simulator/samples { contents_of, contents_without, small, small_with }

fn Run.visits_to(self, position: mechanism.Position, side: mechanism.Side = 0) -> Int {
  @visits().count(visit => visit.track == Track { position, side })
}

const formats = [
  Description { rate: 250, cylinders: 40, spacing: 2, sides: 2, sectors: 9, sector_size: 512 },
  Description {
    rate: 250,
    cylinders: 35,
    spacing: 2,
    sides: 1,
    sectors: 16,
    sector_size: 256,
    first_sector: 0,
    interleave: 3,
  },
  Description {
    rate: 300,
    cylinders: 42,
    spacing: 2,
    sides: 1,
    sectors: 5,
    sector_size: 1024,
    first_sector: 193,
  },
  Description {
    rate: 500,
    cylinders: 77,
    sides: 1,
    sectors: 26,
    sector_size: 128,
    interleave: 6,
    skew: 2,
  },
  Description { rate: 1000, cylinders: 84, sides: 2, sectors: 4, sector_size: 128 },
]

test "a healthy disk of an unknown format is read whole, with one pass on each of its tracks" {
  described = formats[each(0..formats.size)]
  done = run_job(described, passes: 3)
  expect done.image() == contents_of(described)
  expect done.layout().rate.kilobits == described.rate
    and done.layout().spacing == described.spacing
  for position in 0..mechanism.position_count {
    for side in 0..2 {
      is_past_the_end =
        position == described.cylinders * described.spacing and side < described.sides
      expect done.visits_to(position, side)
        == Int(position % described.spacing == 0) + Int(is_past_the_end)
    }
  }
}

// No driver could take less than a revolution for each track.
test "a healthy two-sided disk takes under 1.15 revolutions a track, and a look past its end" {
  second_look = 2 * revolution_time + revolution_time / 4  // both sides, and the seek
  expect run_job(formats[0], passes: 3).rescue().turning_time - second_look
    < 80 * revolution_time * 115 / 100
}

test "a blank second side adds a revolution to every seventh cylinder, and a quarter to each other" {
  done = run_job(small, passes: 3)
  for visit in done.visits().filter(visit => visit.track.side == 1) {
    expect visit.until - visit.from
      == revolution_time / if visit.track.position % 14 == 0 { 1 } else { 4 }
  }
}

test "a wrongly numbered cylinder is lost, and doesn't mislead the driver about spacing" {
  (spacing, cylinder) = each((1, 2), (2, 1))
  damage = Damage { fault: :wrong_cylinder, cylinders: (u8(cylinder), u8(cylinder)) }
  described = Description { ..small_with([damage]), spacing }
  expect run_job(described, passes: 3).image()
    == contents_without(described, List.filled_by(5, i => 5 * cylinder + i))
}

test "the layout is found although the first and last cylinders are blank" {
  described = small_with([
    Damage { fault: :erased, cylinders: (0, 3) },
    Damage { fault: :erased, cylinders: (34, 34) },
  ])
  lost = List.filled_by(20, i => i) + List.filled_by(5, i => 170 + i)
  expect run_job(described, passes: 3).image() == contents_without(described, lost)
}

test "a blank disk has no layout, after one pass everywhere" {
  done = run_job(small_with([Damage { fault: :erased }]), passes: 3)
  expect done.rescue().layout is none and done.visits().size == mechanism.track_count
}

test "a sector that reads from one direction is rescued by the second pass, even at either end" {
  (cylinder, unless_moving) = (each(0, 40, 83), each(Direction.all))
  damage = Damage { fault: :bad_data, cylinders: (u8(cylinder), u8(cylinder)), unless_moving }
  described = Description { ..small_with([damage]), cylinders: 84, spacing: 1 }
  expect run_job(described, passes: 2).image() == contents_of(described)
}

test "a disk that's silent from one direction is still found in full" {
  damage = Damage { fault: :erased, unless_moving: each(Direction.all) }
  described = Description {
    ..small_with([damage]),
    cylinders: each(80, 81, 83),
    spacing: 1,
    sides: 2,
  }

  expect run_job(described, passes: 2).image() == contents_of(described)
}

test "a dead sector's track gets exactly its allowed passes, and its neighbors one" {
  limit = each(1, 2, 7)
  done = run_job(
    small_with([Damage { fault: :bad_data, cylinders: (3, 3), sectors: (2, 2) }]),
    passes: limit,
  )
  expect done.visits_to(6) == limit and done.visits_to(4) == 1 and done.visits_to(8) == 1
  expect done.image() == contents_without(small, [16])
}

test "weak sectors add up over many passes" (seed: u64) {
  damage = Damage { fault: each(Fault.all), cylinders: (5, 6), percent: 60 }
  expect run_job(Description { ..small_with([damage]), seed }, passes: 100).image()
    == contents_of(small)
}

// Flaws are kept to a few tracks, so that they often meet.
type FlawedCylinder = u8 where it is 0..=2 | 34
type Number = u8 where 1 <= it <= 5

data Flaw {
  fault: Fault,
  cylinder: FlawedCylinder,
  side: mechanism.Side,
  from: Number,
  to: Number,
  unless_moving: Direction?,
}

fn Flaw.damage(self, percent: description.Percent = 100) -> Damage {
  Damage {
    fault: @fault,
    cylinders: (@cylinder, @cylinder),
    side: @side,
    sectors: (min(@from, @to), max(@from, @to)),
    percent,
    unless_moving: @unless_moving,
  }
}

// Whether the sector at this place in a two-sided image is spoiled when the head arrives this way.
fn Flaw.spoils(self, index: Int, arrived: Direction) -> Bool {
  number = index % 5 + 1
  index / 10 == @cylinder
    and index / 5 % 2 == @side
    and min(@from, @to) <= number <= max(@from, @to)
    and @unless_moving != arrived
}

test "exactly the sectors that read from neither direction are lost" (
  flaws: List<Flaw>,
  spacing: mechanism.Spacing,
  interleave: u8,
  skew: u8,
) {
  damage = flaws.map(flaw => flaw.damage())
  described = Description { ..small, sides: 2, spacing, interleave, skew, damage }
  lost = List
    .filled_by(350, index => index)
    .filter(index => Direction.all.all(arrived => flaws.any(flaw => flaw.spoils(index, arrived))))
  expect run_job(described, passes: 3).image() == contents_without(described, lost)
}

test "however a disk flickers, each sector is right or is zeros" (
  flaws: List<(Flaw, description.Percent)>,
  seed: u64,
) {
  damage = flaws.map(((flaw, percent)) => flaw.damage(percent))
  described = Description { ..small, sides: 2, seed, damage }
  recovered = run_job(described, passes: each(1, 4)).image()
  lost = List.filled_by(350, index => index).filter(index => recovered[index * 128] == 0)
  expect recovered == contents_without(described, lost)
}

// The second disk has good sectors at the very addresses that the first one lacks.
fn expect_no_mixing(swap_after_ms: u32) {
  damage = Damage { fault: :bad_data, cylinders: (0, 9), sectors: (2, 3) }
  described = Description { ..small_with([damage]), swap_after_ms }
  done = run_job(described, passes: 3)
  swap_time = 1000 * Int(swap_after_ms)
  expect (done.rescue().ending is :disk_changed) == (swap_time <= done.machine.now)

  // The job ends with the command that was running, of which the longest is the spin-up.
  expect done.machine.now <= swap_time + mechanism.spin_up_time
  if done.rescue().layout is not none { expect not done.image().contains("Second disk") }
}

test "a disk changed at any moment of the first cylinders isn't mixed in" {
  for ms in 0..1300 { expect_no_mixing(u32(ms)) }
}

test "a disk changed later, even during the retries, isn't mixed in" (ms: u16) {
  expect_no_mixing(14_000 - u32(ms) % 12_000)
}

test "a sector that's gone from every track is still counted as lost" {
  number = each(1, 3, 5)
  described = small_with([
    Damage { fault: each(Fault.erased, :bad_header), sectors: (u8(number), u8(number)) },
  ])
  expect run_job(described, passes: 3).image()
    == contents_without(described, List.filled_by(35, i => 5 * i + number - 1))
}

// With a prime number of slots, any two of them show how many there are.
test "whichever numbers are never heard, each sector is in its own place, or the map warns" (
  first_sector: u8,
  unheard: [Bool; 7],
  is_erased: Bool,
  interleave: u8,
) {
  first = min(first_sector, 249)
  var damage = List<Damage>()
  for index in 0..7 {
    number = first + u8(index)
    fault: Fault = if is_erased { :erased } else { :bad_header }
    if unheard[index] { damage.push(Damage { fault, sectors: (number, number) }) }
  }

  if damage.size > 5 { return }
  described = Description { ..small_with(damage), sectors: 7, first_sector: first, interleave }
  done = run_job(described, passes: 2)
  lost = List.filled_by(35 * 7, index => index).filter(index => unheard[index % 7])
  is_warned = done.map().contains("every sector may be out of place")
  expect is_warned or done.image() == contents_without(described, lost)
  expect is_warned == (unheard[0] or unheard[6])
}

// The other side has nothing to time: it's erased, or has one sector left on each track.
test "a sector that's gone from every track is noticed by either side's timing alone" {
  (other_side, first_erased, number) = (each(0, 1), each(1, 2), u8(each(2..=5)))
  damage = [
    Damage { fault: :erased, sectors: (number, number) },
    Damage { fault: :erased, side: other_side, sectors: (u8(first_erased), 5) },
  ]

  // An erased side 1 is just a one-sided disk.
  sides = if other_side == 1 and first_erased == 1 { 1 } else { 2 }
  expect_modeled_results(Description { ..small_with(damage), sides })
}

// Taking the tracks as they lie would wait half a revolution for each, on average.
test "scattered retries take under a third of a revolution each" {
  healthy = Description { ..small, cylinders: 40, sides: 2, sectors: 16, skew: 5 }
  damage = Damage { fault: each(Fault.bad_data, :erased), sectors: (7, 7) }
  scratched = Description { ..healthy, damage: [damage] }
  retry_time = run_job(scratched, passes: 2).rescue().turning_time
    - run_job(healthy, passes: 3).rescue().turning_time
  expect retry_time < 80 * revolution_time / 3
}

test "a disk whose cylinders are all wrongly numbered gives nothing" {
  described = Description { ..small_with([Damage { fault: :wrong_cylinder }]), spacing: each(1, 2) }
  expect run_job(described, passes: 3).image() == List.filled(described.capacity(), u8(0))
}

// The symbols in a map's grid, in the order of the image.
fn symbols_in(map: Str) -> Text {
  var symbols = "", next_cylinder = 0
  grid = map.split_text("\n\n").get(1) else panic("the map has no grid")
  for row in grid.lines()[1..] {
    cells = row.words().list()
    (first, last) = cells[0].cut('-')
    expect first == "{next_cylinder}"
    while next_cylinder <= ((last else first).to_int() else panic("that's no cylinder")) {
      for column in 1..cells.size by 2 { symbols.add(cells[column]) }
      next_cylinder += 1
    }
  }

  symbols
}

// The lines that a map should have for these lost sectors.
fn range_lines(lost: [Int], sector_size: Int) -> Text {
  var lines = ""
  for index in lost {
    if not lost.has(index - 1) { lines.add("  {index * sector_size}-") }
    if not lost.has(index + 1) { lines.add("{(index + 1) * sector_size - 1}\n") }
  }

  lines
}

// Compares all that a user gets with the model: the image, the map, and whether all is recovered.
fn expect_modeled_results(described: Description) {
  symbols = drawn.expected_symbols(described)
  lost = List.filled_by(symbols.size, index => index).filter(index => symbols[index] != '.')
  done = run_job(described, passes: 3)
  map = done.map()
  expect done.image() == contents_without(described, lost)
  expect symbols_in(map).replace("+", ".") == symbols
  expect map.contains("\nRecovered {symbols.size - lost.size} of {symbols.size} sectors")
  expect (map.cut_text("are zeros:\n").1 else "") == range_lines(lost, described.sector_size)
  expect report.is_all_recovered(done.rescue()) == lost.is_empty()
}

test "a disk of any format gives the image and the map that a plain model does" (disk: DrawnDisk) {
  set_time_limit(120s)
  expect_modeled_results(disk.description())
}

// On a full track of small sectors, the next sector's data mark is as near as it can be.
test "on a full track of each size and rate, each fault loses its own sector and no other" {
  (rate, sector_size) = (each(250, 300, 500, 1000), each(128, 256, 512, 1024))
  damage = Fault.all.map(fault => {
    cylinder = u8(3 + Int(fault))
    Damage { fault, cylinders: (cylinder, cylinder), sectors: (2, 2) }
  })

  sectors = rate * 25 / (sector_size + 54)
  expect_modeled_results(Description { ..small, rate, sector_size, sectors, damage })
}

// What's left is evenly spaced, so timing alone would take it for a track of one or two sectors.
test "a disk with only one or two sectors left on each track isn't called whole" {
  (interleave, first_erased) = each((1, 2), (2, 3))
  damage = Damage { fault: :erased, sectors: (u8(first_erased), 4) }
  expect_modeled_results(Description {
    ..small_with([damage]),
    sectors: 4,
    interleave: u8(interleave),
  })
}

// With some skews, every glance at side 1 falls in the erased part.
test "a second side is found although most of each track is erased" {
  damage = Damage { fault: :erased, side: 1, sectors: (1, 3) }
  expect_modeled_results(Description {
    ..small_with([damage]),
    rate: 300,
    cylinders: 40,
    sides: 2,
    sector_size: 512,
    skew: u8(each(0..5)),
  })
}

test "a cylinder past the usual last one is found although most of it is erased" {
  (cylinders, spacing) = each((41, 2), (42, 2), (81, 1), (84, 1))
  last = u8(cylinders - 1)
  damage = Damage { fault: :erased, cylinders: (last, last), sectors: each((1, 4), (2, 5)) }
  expect_modeled_results(Description { ..small_with([damage]), cylinders, spacing })
}

// The sectors of the image that aren't zeros. Each has a label that says where it belongs.
fn Run.sectors(self) -> List<List<u8>> {
  found = @rescue().layout else return []
  @image()
    .chunks(fields.sector_size(found.size_code))
    .filter(sector => sector.any(byte => byte != 0))
    .map(sector => copy sector)
}

// For a disk whose whole layout may not show: each sector that can be read is in the image.
fn expect_nothing_readable_lost(described: Description) {
  var readable = List<List<u8>>()
  (contents, size) = (contents_of(described), described.sector_size)
  for index, symbol in drawn.expected_symbols(described).bytes {
    if symbol == '.' {
      readable.push(copy contents[index * size..(index + 1) * size])
    }
  }

  expect run_job(described, passes: 3).sectors() == readable
}

// The even positions alone suggest double spacing, since position 2 calls itself cylinder 1.
test "a wrong guess at the spacing doesn't leave the odd cylinders unread" {
  damage = [
    Damage { fault: :wrong_cylinder, cylinders: (2, 2) },
    Damage { fault: :erased, cylinders: (4, 4) },
  ]

  expect_nothing_readable_lost(Description { ..small_with(damage), cylinders: 6, spacing: 1 })
}

// No first pass reads a header past cylinder 0, so the guess is single spacing.
test "a spacing that only the retries show is the one that's used" {
  damage = [
    Damage { fault: :bad_header, cylinders: (1, 1), unless_moving: :outward },
    Damage { fault: :bad_header, cylinders: (2, 2), unless_moving: :inward },
  ]

  expect_nothing_readable_lost(Description { ..small_with(damage), cylinders: 3 })
}

test "however late a disk shows its spacing, nothing readable is lost" {
  disk = drawn.each_remnant()
  if disk.shows_spacing() { expect_nothing_readable_lost(disk.description()) }
}

// Position 2 calls itself cylinder 2, which is right for a single-spaced disk.
test "a misnumbered cylinder isn't called recovered when it's the only clue to the spacing" {
  damage = Damage { fault: :wrong_cylinder, cylinders: (1, 1) }
  described = Description { ..small_with([damage]), cylinders: 2 }
  expect_nothing_readable_lost(described)
  expect run_job(described, passes: 3).map().contains("\nRecovered 5 of")
}

test "a misnumbered cylinder isn't called recovered when the disk is changed just after it" {
  damage = Damage { fault: :wrong_cylinder, cylinders: (1, 1) }
  described = Description { ..small_with([damage]), swap_after_ms: 1400 }
  expect run_job(described, passes: 3).map().contains("\nRecovered 5 of")
}

// However little of the disk was seen, the image has the sectors that the map calls recovered, each
// with the disk's own bytes for its address, and only zeros besides.
fn expect_only_own_bytes(described: Description) {
  done = run_job(described, passes: 3)
  found = done.rescue().layout else return
  (bytes, size) = (done.image(), described.sector_size)
  symbols = symbols_in(done.map())
  for place, Address { cylinder, side, number, .. } in found.addresses() {
    sector = bytes[place * size..(place + 1) * size]
    if symbols[place] is '.' | '+' {
      expect sector.starts_with("Ann, cylinder {cylinder}, side {side}, sector {number} ")
    } else {
      expect sector.all(byte => byte == 0)
    }
  }
}

test "whatever the clues to the spacing, what's called recovered is the disk's own" {
  expect_only_own_bytes(drawn.each_remnant().description())
}

test "whenever a misnumbered disk is changed, what's called recovered is its own" {
  damage = Damage { fault: :wrong_cylinder, cylinders: each((1, 1), (2, 2), (1, 3)) }
  spacing = each(1, 2)
  for ms in 500..3000 by 100 {
    expect_only_own_bytes(Description { ..small_with([damage]), spacing, swap_after_ms: u32(ms) })
  }
}

// With this skew, the disk turns so that each probe at its rate falls in the erased part.
test "a disk with half of each track erased isn't taken for a blank one" {
  damage = Damage { fault: :erased, sectors: (1, 8) }
  expect_modeled_results(Description { ..small_with([damage]), sectors: 17, skew: 2 })
}

test "one sector left on each track shows the rate, whatever the skew" {
  (rate, sectors) = (each(250, 300, 500, 1000), each(4..=13))
  damage = Damage { fault: :erased, sectors: (2, u8(sectors)) }
  described = Description { ..small_with([damage]), rate, sectors, skew: u8(each(0..sectors)) }
  expect run_job(described, passes: 1).layout().rate.kilobits == rate
}

// With this skew, every glance at side 1 falls on the one erased sector.
test "a second side is found although its first cylinder is dead" {
  damage = [
    Damage { fault: :erased, side: 1, sectors: (1, 1) },
    Damage { fault: :erased, side: 1, cylinders: (0, 0) },
  ]

  expect_modeled_results(Description {
    ..small_with(damage),
    cylinders: 40,
    sides: 2,
    sectors: 4,
    sector_size: 1024,
    skew: 1,
  })
}

test "one sector on each of any seven cylinders in a row shows a second side" (
  first: u8,
  spacing: mechanism.Spacing,
  skew: u8,
) {
  from = 1 + first % 28
  damage = [
    Damage { fault: :erased, side: 1, cylinders: (0, from - 1) },
    Damage { fault: :erased, side: 1, cylinders: (from + 7, 255) },
    Damage { fault: :erased, side: 1, sectors: (2, 5) },
  ]

  expect_modeled_results(Description { ..small_with(damage), sides: 2, spacing, skew })
}

// What's left is in slots 0, 3, 6 and 9 of 13, so the shortest gap is nearly a quarter of a track.
test "a disk with four of thirteen sectors left on each track isn't called whole" {
  damage = Damage { fault: :erased, sectors: (5, 13) }
  expect_modeled_results(Description { ..small_with([damage]), sectors: 13, interleave: 3 })
}

// With a prime number of slots, no two of them fit any smaller number.
test "any two or three sectors left on each track show how many there were" (
  second: u8,
  third: u8,
  interleave: u8,
) {
  sectors = each(5, 13, 23)
  left = [1, 2 + second % (sectors - 1), 1 + third % sectors]
  var damage = List<Damage>()
  for number in 1..=sectors {
    if not left.has(number) {
      damage.push(Damage { fault: :erased, sectors: (u8(number), u8(number)) })
    }
  }

  expect_modeled_results(Description { ..small_with(damage), sectors, interleave })
}

test "a forty-first cylinder that's silent from one direction isn't left behind" {
  damage = Damage { fault: :erased, cylinders: (40, 40), unless_moving: :inward }
  expect_modeled_results(Description { ..small_with([damage]), cylinders: 41 })
}

test "wherever a disk ends, last cylinders that read from one direction are recovered" {
  (cylinders, spacing) =
    each((36, 2), (41, 2), (42, 2), (41, 1), (78, 1), (81, 1), (83, 1), (84, 1))
  (before_last, last) = (u8(cylinders - 2), u8(cylinders - 1))
  damage = [before_last, last].map(cylinder => Damage {
    fault: :erased,
    cylinders: (cylinder, cylinder),
    unless_moving: each(Direction.all),
  })

  described = Description { ..small_with(damage), cylinders, spacing, sides: each(1, 2) }
  expect_nothing_readable_lost(described)
}

test "a disk whose headers are all bad on the first pass gets its retries" {
  damage = Damage { fault: :bad_header, unless_moving: :inward }
  expect_nothing_readable_lost(Description { ..small_with([damage]), cylinders: 1 })
}

test "each track where a mark is heard is retried until it's whole or out of passes" (seed: u64) {
  damage = Damage {
    fault: each(Fault.bad_header, :bad_data, :no_data_mark),
    percent: each(95, 100),
  }

  described = Description { ..small_with([damage]), cylinders: 3, seed }
  done = run_job(described, passes: 4)
  for cylinder in 0..3 {
    kept = done.sectors().count(sector => sector.starts_with("Ann, cylinder {cylinder},"))
    expect kept == described.sectors or done.visits_to(2 * cylinder) == 4
  }
}
