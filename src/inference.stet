// Works out a disk's layout from the headers that were heard.
import ./earlier { Earlier }
import ./fields { Address, SizeCode }
import ./findings { Findings }
import ./layout { Layout }
import ./mechanism { Spacing, Track, position_count, revolution_time }
import ./track_spacing { clear_spacing, is_borne_out }

// A disk that seems to end short of one of these is taken to have lost its last cylinders.
const usual_cylinder_counts = [35, 40, 77, 80]

// No disk is formatted with fewer sectors on a track.
const fewest_sectors = 4

// The microseconds by which the clock's rounding can put a gap off a whole number of slots.
const timing_tolerance = 2

// Returns none if no header has been read, or if no layout fits both the earlier map and what's
// been heard since.
pub fn infer(findings: Findings, spacing: Spacing) -> Layout? {
  require if findings.earlier is some(earlier) { spacing == earlier.layout().spacing }
  claim if result is some(found) and found.is_spacing_clear {
    is_borne_out(findings, found.spacing)
  }

  // No sector that an earlier job recovered is left without a place.
  claim if result is some(found) and findings.earlier is some(earlier) { earlier.fits_in(found) }

  // A track has a slot for every header that was timed, on either side of any cylinder.
  claim if result is some(found) {
    every track: Track {
      if track.position % spacing == 0 and findings.on(track).is_formatted() {
        every gap in findings.on(track).gaps { is_whole_slots(gap, found.sectors_per_track()) }
      }
    }
  }

  evidence = gather(findings, spacing)
  match findings.earlier {
    none => first_layout(evidence, findings, spacing)
    some(earlier) => revised_layout(evidence, earlier)
  }
}

// What this job has heard on the tracks that a spacing gives the disk.
data Evidence {
  addresses: List<Address>,  // of the good headers
  cylinders: Int,            // up to the last that has a mark
  sides: Int,
  gaps: Set<Int>,
}

fn gather(findings: Findings, spacing: Spacing) -> Evidence {
  claim every track: Track { has_gaps_of(result.gaps, findings, spacing, track) }

  var addresses = List<Address>(), cylinders = 1, sides = 1, gaps = Set<Int>()
  for position in 0..position_count by spacing {
    invariant position % spacing == 0
    invariant every track: Track {
      if track.position < position { has_gaps_of(gaps, findings, spacing, track) }
    }

    for side in 0..2 {
      invariant every track: Track {
        if track.index() < 2 * position + side { has_gaps_of(gaps, findings, spacing, track) }
      }

      log = findings.on(Track { position, side })
      if not log.is_formatted() { continue }
      cylinders = max(cylinders, position / spacing + 1)
      sides = max(sides, side + 1)
      gaps.add_all(log.gaps)
      addresses.append(log.headers.keys())
    }
  }

  Evidence { addresses, cylinders, sides, gaps }
}

spec fn has_gaps_of(gaps: Set<Int>, findings: Findings, spacing: Spacing, track: Track) -> Bool {
  if track.position % spacing == 0 and findings.on(track).is_formatted() {
    every gap in findings.on(track).gaps { gaps.has(gap) }
  }
}

fn first_layout(evidence: Evidence, findings: Findings, spacing: Spacing) -> Layout? {
  (lowest, highest) = try number_range(evidence.addresses)
  slots = slot_count(evidence.gaps.keys(), Int(highest) - lowest + 1)
    else panic("a track's headers are evenly spaced")
  (first_sector, last_sector) = sector_range(lowest, highest, slots)
  Layout {
    rate: try findings.rate,
    spacing,
    is_spacing_clear: clear_spacing(findings) == spacing,
    cylinders: usual_cylinder_count(evidence.cylinders, spacing),
    sides: evidence.sides,
    first_sector,
    last_sector,
    size_code: try commonest_size(evidence.addresses),
  }
}

// The earlier layout can only grow, and its sector numbers stand until what's heard contradicts
// them. Its rate, spacing and sector size never change.
fn revised_layout(evidence: Evidence, earlier: Earlier) -> Layout? {
  claim if result is some(found) { earlier.fits_in(found) }

  before = earlier.layout()
  (lowest, highest) = try number_range(earlier.heard_addresses() + evidence.addresses)

  // A map has no timing, so its count of sectors stands in for the gaps that its job heard.
  fewest_slots = max(Int(highest) - lowest + 1, before.sectors_per_track())
  slots = try slot_count(evidence.gaps.keys(), fewest_slots)
  do_numbers_stand = before.first_sector <= lowest
    and highest <= before.last_sector
    and slots == before.sectors_per_track()
  (first_sector, last_sector) = if do_numbers_stand {
    (before.first_sector, before.last_sector)
  } else {
    sector_range(lowest, highest, slots)
  }

  Layout {
    ..before,
    cylinders: usual_cylinder_count(max(before.cylinders, evidence.cylinders), before.spacing),
    sides: max(before.sides, evidence.sides),
    first_sector,
    last_sector,
  }
}

// The lowest sector number and the highest.
fn number_range(addresses: [Address]) -> (u8, u8)? {
  numbers = addresses.map(address => address.number)
  (try numbers.min(), try numbers.max())
}

fn commonest_size(addresses: [Address]) -> SizeCode? {
  try fields.size_codes.max_by(code => addresses.count(address => address.size_code == code))
}

// The fewest evenly spaced slots that have room for the numbers heard, and account for every gap.
fn slot_count(gaps: [Int], number_span: Int) -> Int? {
  claim if result is some(slots) {
    number_span <= slots <= 256 and every gap in gaps { is_whole_slots(gap, slots) }
  }

  for slots in max(number_span, fewest_sectors)..=256 {
    if gaps.all(gap => is_whole_slots(gap, slots)) { return slots }
  }

  none
}

fn is_whole_slots(gap: Int, slots: Int) -> Bool {
  nearest = (gap * slots + revolution_time / 2) / revolution_time
  (gap - nearest * revolution_time / slots).abs() <= timing_tolerance
}

// A scratch from hub to rim can take the same sector from every track, and then only the timing of
// the others shows that a track has more slots than numbers. Numbers usually start at 1.
fn sector_range(lowest: u8, highest: u8, slots: Int) -> (u8, u8) {
  if Int(highest) - lowest + 1 >= slots { return (lowest, highest) }
  first = if lowest >= 1 and highest <= slots { 1 } else { min(Int(lowest), 256 - slots) }
  (u8(first), u8(first + slots - 1))
}

fn usual_cylinder_count(heard: Int, spacing: Spacing) -> Int {
  usual_cylinder_counts.first_where(count => heard <= count <= position_count / spacing) else heard
}

// Whether `infer` could have come to this many cylinders and sectors.
pub fn could_infer(layout: Layout) -> Bool {
  layout.cylinders == usual_cylinder_count(layout.cylinders, layout.spacing)
    and layout.sectors_per_track() >= fewest_sectors
}
