// One pass over a track: it takes sectors in whatever order they come, for at most a revolution.
import ./drive { Drive }
import ./fields { Address, Header, Sector }
import ./findings { Findings, TrackLog }
import ./mechanism { Direction, Rate, Track, revolution_time }

// A formatted track has at least four sectors, so a header comes within this time.
const glance_time = revolution_time / 4

// A header's data begins within this many bytes. A later mark would be the next sector's, whose
// checksum is just as good.
const data_mark_window = 43

pub type Goal =
  | everything
  | glance               // everything, unless the track starts out silent
  | only(List<Address>)  // stop once these have passed

pub fn make_pass(
  edit drive: Drive,
  edit findings: Findings,
  track: Track,
  approach: Direction,
  goal: Goal,
) {
  drive.seek(track, approach)
  if findings.rate is none {
    findings.rate = probe_rate(edit drive)
    if findings.rate is not none { findings.on(track).note_mark(drive.now) }
  }

  if findings.rate is some(rate) {
    take_sectors(edit drive, edit findings.on(track), rate, goal)
  }
}

// Tries each rate in turn, which takes a revolution at most, and leaves the drive at the one found.
fn probe_rate(edit drive: Drive) -> Rate? {
  for rate in Rate.all {
    drive.set_rate(rate)
    if drive.read(:header, fields.header_size, drive.now + glance_time) is not none { return rate }
  }

  none
}

fn take_sectors(edit drive: Drive, edit log: TrackLog, rate: Rate, goal: Goal) {
  start = drive.now
  is_retry = goal is :only(_)
  var awaited = if goal is :only(addresses) { copy addresses } else { List<Address>() }
  loop {
    is_glancing = goal is :glance and not log.is_formatted()
    deadline = start + if is_glancing { glance_time } else { revolution_time }
    field = drive.read(:header, fields.header_size, deadline) else return
    log.note_mark(drive.now)
    header = Header.parse(field) else continue
    log.note_header(header)
    if log.sector_at(header.address) is none
        and read_sector(edit drive, header, rate) is some(sector) {
      log.keep(sector, is_retry)
    }

    awaited.retain(address => address != header.address)
    if is_retry and awaited.is_empty() { return }
  }
}

// Reads the data of the header that has just passed.
fn read_sector(edit drive: Drive, header: Header, rate: Rate) -> Sector? {
  deadline = drive.now + rate.time_for(data_mark_window)
  Sector.verify(header, try drive.read(:payload, header.field_size(), deadline))
}
