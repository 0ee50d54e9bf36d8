// All that the head has heard so far, kept by the track where it was heard, and any earlier rescue
// that this job goes on from.
import ./check { Tally }
import ./earlier { Earlier }
import ./fields { Address, Header, Sector }
import ./layout { Layout }
import ./mechanism { Rate, Track, revolution_time, track_count }

pub type Findings {
  pub readonly earlier: Earlier?,
  pub readonly tally: Tally = Tally.new(),  // how this disk compares with the earlier image
  pub rate: Rate?,
  logs: List<TrackLog> = List.filled(track_count, TrackLog {}),
} where logs.size == track_count
  claim if @tally.has_difference { @earlier is not none }

  // Sectors that are alike in the earlier image never vouch for a disk.
  claim every address in @tally.matches {
    @earlier is some(earlier) and not earlier.has_twin(address)
  }

pub type TrackLog {
  pub readonly last_mark: Int? = none,  // when a header last passed, even a bad one
  pub readonly gaps: Set<Int> = Set(),  // from one header to the next heard, less whole revolutions
  pub readonly headers: Map<Address, Int> = Map(),  // when each good header's mark last came
  pub readonly retried: Set<Address> = Set(),  // the sectors that only a retry could read
  pub readonly skipped: Set<Address> = Set(),  // last read well, by a pass that takes nothing
  sectors: Map<Address, Sector> = Map(),
}
  claim every address, sector in @sectors { sector.header.address == address }

pub fn Findings.new(take earlier: Earlier? = none) -> Findings {
  Findings { rate: earlier?.layout().rate, earlier }
}

pub fn Findings.on(self, track: Track) -> edit TrackLog { @logs[track.index()] }

pub fn Findings.earlier_bytes(self, track: Track, address: Address) -> [u8]? {
  @earlier?.bytes_at(track, address)
}

pub fn Findings.earlier_passes(self, track: Track) -> Size { @earlier?.pass_count(track) else 0 }

// Whether any job has a sector with this address from this track.
pub fn Findings.has_sector(self, track: Track, address: Address) -> Bool {
  @earlier_bytes(track, address) is not none or @on(track).sector_at(address) is not none
}

// Returns none if the sector is lost. A cylinder's number is checked by its position and the
// spacing, so past cylinder 0 a guess is no check: it may have come from that very number.
pub fn Findings.recovered(self, layout: Layout, address: Address) -> [u8]? {
  require address.cylinder < layout.cylinders, address.side < layout.sides
  claim (result is not none) == @is_recovered(layout, address)

  track = layout.track_of(address)
  if @earlier_bytes(track, address) is some(bytes) { return bytes }
  if address.cylinder > 0 and not layout.is_spacing_clear { return none }
  @on(track).sector_at(address)?.bytes()
}

pub spec fn Findings.is_recovered(self, layout: Layout, address: Address) -> Bool {
  require address.cylinder < layout.cylinders, address.side < layout.sides

  @earlier_bytes(layout.track_of(address), address) is not none
    or (@on(layout.track_of(address)).sector_at(address) is not none
      and (address.cylinder == 0 or layout.is_spacing_clear))
}

pub fn Findings.compare(edit self, track: Track, sector: Sector) {
  require @earlier_bytes(track, sector.header.address) is not none
  claim identical(@earlier, old @earlier) and identical(@logs, old @logs) and @rate == old @rate
  claim @earlier is some(earlier) and @tally.follows(old @tally, earlier, track, sector)

  earlier = @earlier else panic("only an earlier rescue has earlier bytes")
  @tally.add(earlier, track, sector)
}

pub fn Findings.needs_check(self) -> Bool {
  @earlier is not none and not @tally.has_enough_matches()
}

// A map doesn't say where marks were heard, so every track of its layout is taken to have them.
pub fn Findings.is_formatted(self, track: Track) -> Bool {
  @on(track).is_formatted() or @earlier?.layout().find_track(track) is not none
}

pub fn Findings.is_side_formatted(self, side: mechanism.Side) -> Bool {
  for position in 0..mechanism.position_count {
    if @is_formatted(Track { position, side }) { return true }
  }

  false
}

pub fn TrackLog.is_formatted(self) -> Bool { @last_mark is not none }

pub fn TrackLog.note_mark(edit self, time: Int) {
  if @last_mark is some(before) { @gaps.add((time - before) % revolution_time) }
  @last_mark = time
}

pub fn TrackLog.note_header(edit self, header: Header, time: Int) {
  @headers[header.address] = time
  _ = @skipped.swap_remove(header.address)
}

pub fn TrackLog.note_skipped(edit self, address: Address) { @skipped.add(address) }

pub fn TrackLog.keep(edit self, take sector: Sector, is_retry: Bool) {
  address = sector.header.address
  if is_retry { @retried.add(address) }
  @sectors[address] = sector
}

pub fn TrackLog.sector_at(self, address: Address) -> read Sector? {
  claim if result is some(sector) { sector.header.address == address }
  claim (result is not none) == @sectors.has(address)

  @sectors.get(address)
}
