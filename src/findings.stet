// All that the head has heard so far, kept by the track where it was heard.
import ./fields { Address, Header, Sector }
import ./mechanism { Rate, Track, track_count }

pub type Findings {
  pub rate: Rate? = none,
  logs: List<TrackLog> = List.filled(track_count, TrackLog {}),
} where logs.size == track_count

pub type TrackLog {
  pub is_formatted: Bool = false,  // Some header's mark was heard, even if the header was bad.
  pub readonly addresses: Set<Address> = Set(),
  sectors: List<Sector> = [],
  pub readonly retried: Set<Address> = Set(),  // the sectors that only a retry could read
}

pub fn Findings.new() -> Findings { Findings {} }

pub fn Findings.on(self, track: Track) -> edit TrackLog { @logs[track.index()] }

pub fn Findings.is_side_formatted(self, side: mechanism.Side) -> Bool {
  for position in 0..mechanism.position_count {
    if @on(Track { position, side }).is_formatted { return true }
  }

  false
}

pub fn TrackLog.note(edit self, header: Header) { @addresses.add(header.address) }

pub fn TrackLog.keep(edit self, take sector: Sector, is_retry: Bool) {
  if is_retry { @retried.add(sector.address) }
  @sectors.push(sector)
}

pub fn TrackLog.sector_at(self, address: Address) -> read Sector? {
  @sectors.first_where(sector => sector.address == address)
}
