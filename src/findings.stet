// All that the head has heard so far, kept by the track where it was heard.
import ./fields { Address, Header, Sector }
import ./mechanism { Rate, Track, position_count }

pub type Findings {
  pub rate: Rate? = none,
  logs: List<TrackLog> = List.filled(2 * position_count, TrackLog {}),
} where logs.size == 2 * position_count

pub type TrackLog {
  pub is_formatted: Bool = false,  // Some header's mark was heard, even if the header was bad.
  pub readonly addresses: Set<Address> = Set(),
  sectors: List<Sector> = [],
}

pub fn Findings.new() -> Findings { Findings {} }

pub fn Findings.on(self, track: Track) -> edit TrackLog { @logs[2 * track.position + track.side] }

pub fn TrackLog.note(edit self, header: Header) { @addresses.add(header.address) }

pub fn TrackLog.keep(edit self, take sector: Sector) { @sectors.push(sector) }

pub fn TrackLog.sector_at(self, address: Address) -> read Sector? {
  @sectors.first_where(sector => sector.address == address)
}
