// Works out a disk's layout from the headers that were heard.
import ./fields { Address, SizeCode }
import ./findings { Findings }
import ./layout { Layout }
import ./mechanism { Spacing, Track, position_count, revolution_time }
import ./track_spacing { clear_spacing, is_borne_out }

// A disk that seems to end short of one of these is taken to have lost its last cylinders.
const usual_cylinder_counts = [35, 40, 77, 80]

// No disk is formatted with fewer sectors on a track.
const fewest_sectors = 4

// The microseconds by which the clock's rounding can put a gap off a whole number of slots.
const timing_tolerance = 2

// Returns none if no header has been read, or if no layout fits both the earlier map and what's
// been heard since.
pub fn infer(findings: Findings, spacing: Spacing) -> Layout? {
  require if findings.earlier is some(earlier) { spacing == earlier.layout().spacing }
  claim if result is some(found) and found.is_spacing_clear {
    is_borne_out(findings, found.spacing)
  }

  // No sector that an earlier job recovered is left without a place.
  claim if result is some(found) and findings.earlier is some(earlier) { earlier.fits_in(found) }

  // A track has a slot for every header that was timed, on either side of any cylinder.
  claim if result is some(found) {
    every track: Track {
      if track.position % spacing == 0 and findings.on(track).is_formatted() {
        every gap in findings.on(track).gaps { is_whole_slots(gap, found.sectors_per_track()) }
      }
    }
  }

  var addresses = List<Address>(), cylinders = 1, sides = 1, gaps = Set<Int>()
  before = findings.earlier?.layout()
  if findings.earlier is some(earlier) {
    addresses = earlier.heard_addresses()
    (cylinders, sides) = (earlier.layout().cylinders, earlier.layout().sides)
  }

  for position in 0..position_count by spacing {
    invariant position % spacing == 0
    invariant every track: Track {
      if track.position < position { has_gaps_of(gaps, findings, spacing, track) }
    }

    for side in 0..2 {
      invariant every track: Track {
        if track.index() < 2 * position + side { has_gaps_of(gaps, findings, spacing, track) }
      }

      log = findings.on(Track { position, side })
      if not log.is_formatted() { continue }
      cylinders = max(cylinders, position / spacing + 1)
      sides = max(sides, side + 1)
      gaps.add_all(log.gaps)
      addresses.append(log.headers.keys())
    }
  }

  numbers = addresses.map(address => address.number)
  (lowest, highest) = (try numbers.min(), try numbers.max())
  prove if findings.earlier is some(earlier) {
    every address: Address {
      if earlier.has_recovered(address) { lowest <= address.number <= highest }
    }
  }

  // A map has no timing, so its count of sectors stands in for the gaps that its job heard.
  fewest_slots = max(Int(highest) - lowest + 1, before?.sectors_per_track() else 0)
  slots = slot_count(gaps.keys(), fewest_slots) else {
    if before is not none { return none }
    panic("a track's headers are evenly spaced")
  }

  (first_sector, last_sector) = match before {
    some(kept) if has_range(kept, lowest, highest, slots) => (kept.first_sector, kept.last_sector)
    else => sector_range(lowest, highest, slots)
  }

  prove first_sector <= lowest and highest <= last_sector
  prove if before is some(kept) {
    kept.cylinders <= usual_cylinder_count(cylinders, spacing) and kept.sides <= sides
  }

  Layout {
    rate: try findings.rate,
    spacing,
    is_spacing_clear: clear_spacing(findings) == spacing,
    cylinders: usual_cylinder_count(cylinders, spacing),
    sides,
    first_sector,
    last_sector,
    size_code: try (before?.size_code else commonest_size(addresses)),
  }
}

fn has_range(layout: Layout, lowest: u8, highest: u8, slots: Int) -> Bool {
  layout.first_sector <= lowest
    and highest <= layout.last_sector
    and slots == layout.sectors_per_track()
}

fn commonest_size(addresses: [Address]) -> SizeCode? {
  size_codes: [SizeCode] = [0, 1, 2, 3]
  try size_codes.max_by(code => addresses.count(address => address.size_code == code))
}

spec fn has_gaps_of(gaps: Set<Int>, findings: Findings, spacing: Spacing, track: Track) -> Bool {
  if track.position % spacing == 0 and findings.on(track).is_formatted() {
    every gap in findings.on(track).gaps { gaps.has(gap) }
  }
}

// The fewest evenly spaced slots that have room for the numbers heard, and account for every gap.
fn slot_count(gaps: [Int], number_span: Int) -> Int? {
  claim if result is some(slots) {
    number_span <= slots <= 256 and every gap in gaps { is_whole_slots(gap, slots) }
  }

  for slots in max(number_span, fewest_sectors)..=256 {
    if gaps.all(gap => is_whole_slots(gap, slots)) { return slots }
  }

  none
}

fn is_whole_slots(gap: Int, slots: Int) -> Bool {
  nearest = (gap * slots + revolution_time / 2) / revolution_time
  (gap - nearest * revolution_time / slots).abs() <= timing_tolerance
}

// A scratch from hub to rim can take the same sector from every track, and then only the timing of
// the others shows that a track has more slots than numbers. Numbers usually start at 1.
fn sector_range(lowest: u8, highest: u8, slots: Int) -> (u8, u8) {
  if Int(highest) - lowest + 1 >= slots { return (lowest, highest) }
  first = if lowest >= 1 and highest <= slots { 1 } else { min(Int(lowest), 256 - slots) }
  (u8(first), u8(first + slots - 1))
}

fn usual_cylinder_count(heard: Int, spacing: Spacing) -> Int {
  usual_cylinder_counts.first_where(count => heard <= count <= position_count / spacing) else heard
}

// Whether `infer` could have come to this many cylinders and sectors.
pub fn could_infer(layout: Layout) -> Bool {
  layout.cylinders == usual_cylinder_count(layout.cylinders, layout.spacing)
    and layout.sectors_per_track() >= fewest_sectors
}
