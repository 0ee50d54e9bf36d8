// Works out a disk's layout from the headers that were heard.
import ./fields { Address, SizeCode }
import ./findings { Findings }
import ./mechanism { Position, Rate, Side, Spacing, Track, position_count, revolution_time }

// A disk that seems to end short of one of these is taken to have lost its last cylinders.
const usual_cylinder_counts = [35, 40, 77, 80]

// No disk is formatted with fewer sectors on a track.
const fewest_sectors = 4

// The microseconds by which the clock's rounding can put a gap off a whole number of slots.
const timing_tolerance = 2

pub data Layout {
  rate: Rate,
  spacing: Spacing,
  is_spacing_clear: Bool,  // If not, it's a guess.
  cylinders: Int,
  sides: Int,
  first_sector: u8,
  last_sector: u8,
  size_code: SizeCode,
} where 1 <= cylinders <= position_count / spacing, 1 <= sides <= 2, first_sector <= last_sector

// How many more positions say that cylinders are two steps apart than say one. Position 4, for
// example, has cylinder 2 or cylinder 4.
fn votes_for_double_spacing(findings: Findings) -> Int {
  claim if result >= 2 { do_two_cylinders_fit(findings, 2) }
  claim if result <= -2 { do_two_cylinders_fit(findings, 1) }

  var votes = 0
  for half in 1..position_count / 2 {
    // A lead of one rests on an earlier position, so the next vote comes from a second cylinder.
    invariant if votes >= 1 {
      any one: Position { one < 2 * half and fits(findings, one, 2) }
    }

    invariant if votes <= -1 {
      any one: Position { one < 2 * half and fits(findings, one, 1) }
    }

    position = 2 * half
    votes += Int(fits(findings, position, 2)) - Int(fits(findings, position, 1))
  }

  votes
}

// Whether a header here names the cylinder that this spacing would put here. Position 0 is no clue.
fn fits(findings: Findings, position: Position, spacing: Spacing) -> Bool {
  position > 0 and [0, 1].any(side => {
    log = findings.on(Track { position, side })
    log.headers.any((address, _) => Int(address.cylinder) * spacing == position)
  })
}

spec fn do_two_cylinders_fit(findings: Findings, spacing: Spacing) -> Bool {
  any one: Position, other: Position {
    one < other and fits(findings, one, spacing) and fits(findings, other, spacing)
  }
}

// Whether the spacing rests on more than one cylinder's number, which could be wrong. An earlier
// map is taken at its word.
pub spec fn is_borne_out(findings: Findings, spacing: Spacing) -> Bool {
  do_two_cylinders_fit(findings, spacing)
    or (findings.earlier is some(earlier)
      and earlier.layout().is_spacing_clear
      and earlier.layout().spacing == spacing)
    or (spacing == 1 and any track: Track {
      track.position % 2 == 1 and findings.on(track).is_formatted()
    })
}

// Returns none while the spacing could still be either.
pub fn clear_spacing(findings: Findings) -> Spacing? {
  claim if result is some(spacing) { is_borne_out(findings, spacing) }

  if findings.earlier is some(earlier) { return earlier.layout().spacing }

  // A double-spaced disk has nothing at an odd position.
  for position in 1..position_count by 2 {
    if [0, 1].any(side => findings.on(Track { position, side }).is_formatted()) { return 1 }
  }

  // It takes two cylinders, since one may have been written with the wrong number.
  votes = votes_for_double_spacing(findings)
  if votes >= 2 { 2 } else if votes <= -2 { 1 } else { none }
}

// With no evidence it's single spacing, which leaves no position out.
pub fn likely_spacing(findings: Findings) -> Spacing {
  clear_spacing(findings) else if rough_votes(findings) > 0 { 2 } else { 1 }
}

// For when few cylinder numbers fit either spacing: each header votes for the one that's nearer.
fn rough_votes(findings: Findings) -> Int {
  var votes = 0
  for position in 2..position_count by 2 {
    for side in 0..2 {
      for address, _ in findings.on(Track { position, side }).headers {
        votes += (3 * position - 4 * Int(address.cylinder)).sign()
      }
    }
  }

  votes
}

// Returns none if no header has been read, or if no layout fits both the earlier map and what's
// been heard since.
pub fn infer(findings: Findings, spacing: Spacing) -> Layout? {
  require if findings.earlier is some(earlier) { spacing == earlier.layout().spacing }
  claim if result is some(found) and found.is_spacing_clear {
    is_borne_out(findings, found.spacing)
  }

  // No sector that an earlier job recovered is left without a place.
  claim if result is some(found) and findings.earlier is some(earlier) { earlier.fits_in(found) }

  // A track has a slot for every header that was timed, on either side of any cylinder.
  claim if result is some(found) {
    every track: Track {
      if track.position % spacing == 0 and findings.on(track).is_formatted() {
        every gap in findings.on(track).gaps { is_whole_slots(gap, found.sectors_per_track()) }
      }
    }
  }

  var addresses = List<Address>(), cylinders = 1, sides = 1, gaps = Set<Int>()
  before = findings.earlier?.layout()
  if findings.earlier is some(earlier) {
    addresses = earlier.heard_addresses()
    (cylinders, sides) = (earlier.layout().cylinders, earlier.layout().sides)
  }

  for position in 0..position_count by spacing {
    invariant position % spacing == 0
    invariant every track: Track {
      if track.position < position { has_gaps_of(gaps, findings, spacing, track) }
    }

    for side in 0..2 {
      invariant every track: Track {
        if track.index() < 2 * position + side { has_gaps_of(gaps, findings, spacing, track) }
      }

      log = findings.on(Track { position, side })
      if not log.is_formatted() { continue }
      cylinders = max(cylinders, position / spacing + 1)
      sides = max(sides, side + 1)
      gaps.add_all(log.gaps)
      addresses.append(log.headers.keys())
    }
  }

  numbers = addresses.map(address => address.number)
  (lowest, highest) = (try numbers.min(), try numbers.max())
  prove if findings.earlier is some(earlier) {
    every address: Address {
      if earlier.has_recovered(address) { lowest <= address.number <= highest }
    }
  }

  // A map has no timing, so its count of sectors stands in for the gaps that its job heard.
  fewest_slots = max(Int(highest) - lowest + 1, before?.sectors_per_track() else 0)
  slots = slot_count(gaps.keys(), fewest_slots) else {
    if before is not none { return none }
    panic("a track's headers are evenly spaced")
  }

  (first_sector, last_sector) = match before {
    some(kept) if kept.has_range(lowest, highest, slots) => (kept.first_sector, kept.last_sector)
    else => sector_range(lowest, highest, slots)
  }

  prove first_sector <= lowest and highest <= last_sector
  prove if before is some(kept) {
    kept.cylinders <= usual_cylinder_count(cylinders, spacing) and kept.sides <= sides
  }

  Layout {
    rate: try findings.rate,
    spacing,
    is_spacing_clear: clear_spacing(findings) == spacing,
    cylinders: usual_cylinder_count(cylinders, spacing),
    sides,
    first_sector,
    last_sector,
    size_code: try (before?.size_code else commonest_size(addresses)),
  }
}

fn Layout.has_range(self, lowest: u8, highest: u8, slots: Int) -> Bool {
  @first_sector <= lowest and highest <= @last_sector and slots == @sectors_per_track()
}

fn commonest_size(addresses: [Address]) -> SizeCode? {
  size_codes: [SizeCode] = [0, 1, 2, 3]
  try size_codes.max_by(code => addresses.count(address => address.size_code == code))
}

spec fn has_gaps_of(gaps: Set<Int>, findings: Findings, spacing: Spacing, track: Track) -> Bool {
  if track.position % spacing == 0 and findings.on(track).is_formatted() {
    every gap in findings.on(track).gaps { gaps.has(gap) }
  }
}

// The fewest evenly spaced slots that have room for the numbers heard, and account for every gap.
fn slot_count(gaps: [Int], number_span: Int) -> Int? {
  claim if result is some(slots) {
    number_span <= slots <= 256 and every gap in gaps { is_whole_slots(gap, slots) }
  }

  for slots in max(number_span, fewest_sectors)..=256 {
    if gaps.all(gap => is_whole_slots(gap, slots)) { return slots }
  }

  none
}

fn is_whole_slots(gap: Int, slots: Int) -> Bool {
  nearest = (gap * slots + revolution_time / 2) / revolution_time
  (gap - nearest * revolution_time / slots).abs() <= timing_tolerance
}

// A scratch from hub to rim can take the same sector from every track, and then only the timing of
// the others shows that a track has more slots than numbers. Numbers usually start at 1.
fn sector_range(lowest: u8, highest: u8, slots: Int) -> (u8, u8) {
  if Int(highest) - lowest + 1 >= slots { return (lowest, highest) }
  first = if lowest >= 1 and highest <= slots { 1 } else { min(Int(lowest), 256 - slots) }
  (u8(first), u8(first + slots - 1))
}

fn usual_cylinder_count(heard: Int, spacing: Spacing) -> Int {
  usual_cylinder_counts.first_where(count => heard <= count <= position_count / spacing) else heard
}

// Whether `infer` could have come to this many cylinders and sectors.
pub fn Layout.could_be_inferred(self) -> Bool {
  @cylinders == usual_cylinder_count(@cylinders, @spacing)
    and @sectors_per_track() >= fewest_sectors
}

// Returns none if the sector is lost. A cylinder's number is checked by its position and the
// spacing, so past cylinder 0 a guess is no check: it may have come from that very number.
pub fn Layout.recovered(self, findings: Findings, address: Address) -> [u8]? {
  require address.cylinder < @cylinders, address.side < @sides
  claim (result is not none) == @is_recovered(findings, address)

  track = @track_of(address)
  if findings.earlier_bytes(track, address) is some(bytes) { return bytes }
  if address.cylinder > 0 and not @is_spacing_clear { return none }
  findings.on(track).sector_at(address)?.bytes()
}

pub spec fn Layout.is_recovered(self, findings: Findings, address: Address) -> Bool {
  require address.cylinder < @cylinders, address.side < @sides

  findings.earlier_bytes(@track_of(address), address) is not none
    or (findings.on(@track_of(address)).sector_at(address) is not none
      and (address.cylinder == 0 or @is_spacing_clear))
}

pub fn Layout.sectors_per_track(self) -> Int { Int(@last_sector) - @first_sector + 1 }

// Whether the disk has a sector with this address.
pub spec fn Layout.has(self, address: Address) -> Bool {
  address.cylinder < @cylinders
    and address.side < @sides
    and @first_sector <= address.number <= @last_sector
    and address.size_code == @size_code
}

pub spec fn Layout.sector_count(self) -> Int {
  @cylinders * @sides * (Int(@last_sector) - @first_sector + 1)
}

pub spec fn Layout.sector_size(self) -> Int { [128, 256, 512, 1024][@size_code] }

// How many sectors come before this one, in order of cylinder, side and number.
pub spec fn Layout.place_of(self, address: Address) -> Int {
  tracks_before = Int(address.cylinder) * @sides + address.side
  tracks_before * (Int(@last_sector) - @first_sector + 1) + address.number - @first_sector
}

// Returns the sector's place in the image, or none if the disk has no such sector.
pub fn Layout.find(self, address: Address) -> Int? {
  claim (result is not none) == @has(address)
  claim if result is some(place) { place == @place_of(address) and 0 <= place < @sector_count() }

  if address.cylinder >= @cylinders or address.side >= @sides { return none }
  if address.size_code != @size_code or not @first_sector <= address.number <= @last_sector {
    return none
  }

  index = Int(address.cylinder) * @sides + address.side
  index * @sectors_per_track() + address.number - @first_sector
}

// Returns the track's place among `tracks`, or none if it's outside the layout.
pub fn Layout.find_track(self, track: Track) -> Int? {
  cylinder = track.position / @spacing
  if track.position % @spacing != 0 or cylinder >= @cylinders or track.side >= @sides {
    return none
  }

  cylinder * @sides + track.side
}

// Every address on the disk, in the order of its image.
pub fn Layout.addresses(self) -> List<Address> {
  claim result.size == @sector_count()
  claim every place, address in result { @has(address) and @place_of(address) == place }
  claim every address: Address {
    if @has(address) { result.get(@place_of(address)) == address }
  }

  var addresses = List<Address>()
  for done, track in @tracks() {
    invariant addresses.size == done * @sectors_per_track()
    invariant every place, address in addresses { @has(address) and @place_of(address) == place }

    addresses.append(@addresses_on(track))
  }

  prove every address: Address {
    if @has(address) { addresses.get(@place_of(address)) == address }
  } by {
    own_place(self, address, addresses[@place_of(address)])
  }

  addresses
}

// Each sector has a place in the image, which no other shares.
proof fn own_place(layout: Layout, one: Address, other: Address) {
  require layout.has(one), layout.has(other)
  claim 0 <= layout.place_of(one) < layout.sector_count()
  claim if layout.place_of(one) == layout.place_of(other) { one == other }
}

pub fn Layout.track_of(self, address: Address) -> Track {
  require address.cylinder < @cylinders, address.side < @sides
  claim result.position == address.cylinder * @spacing and result.side == address.side

  Track { position: Int(address.cylinder) * @spacing, side: address.side }
}

// The disk's tracks, in the order of its image.
pub fn Layout.tracks(self) -> List<Track> {
  claim result.size == @cylinders * @sides
  claim every i, track in result {
    track.position / @spacing < @cylinders
      and track.side < @sides
      and track.position / @spacing * @sides + track.side == i
  }

  List.filled_by(@cylinders * @sides, i => Track {
    position: i / @sides * @spacing,
    side: i % @sides,
  })
}

// Where one more cylinder would be, if the head can go that far.
pub fn Layout.tracks_past_the_end(self) -> List<Track> {
  position = Position.of(@cylinders * @spacing) else return []
  List.filled_by(@sides, side => Track { position, side })
}

// The addresses that belong on a track, in the order of the image.
pub fn Layout.addresses_on(self, track: Track) -> List<Address> {
  List.filled_by(@sectors_per_track(), i => Address {
    cylinder: u8(track.position / @spacing),
    side: u8(track.side),
    number: u8(i + @first_sector),
    size_code: @size_code,
  })
}
