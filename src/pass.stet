// One pass over a track: it takes sectors in whatever order they come, for at most a revolution.
import ./controller { Controller }
import ./drive { Drive, is_change_seen, is_same_disk, is_selected, steps_inward }
import ./fields { Header, Mark, Sector }
import ./findings { Findings, TrackLog }
import ./mechanism { Direction, Rate, Track, revolution_time }
import ./turn { Goal }

// A formatted track has at least four sectors, so a header comes within this time.
const glance_time = revolution_time / 4

// A header's data begins within this many bytes. A later mark would be the next sector's, whose
// checksum is just as good.
const data_mark_window = 43

pub fn make_pass(
  edit drive: Drive,
  edit findings: Findings,
  track: Track,
  approach: Direction,
  goal: Goal,
) {
  claim fails == is_change_seen()
  claim never uses Controller except [Drive.seek, probe_rate, take_sectors]
  claim probe_rate.calls.size <= 1 and take_sectors.calls.size <= 1
  claim before Controller.write(register, _) {
    if is_change_seen() { register is not :command }
  }

  // Every read is on this track, and what it finds is put down to no other.
  claim before Drive.read(reader) {
    old drive.position + steps_inward() == track.position and is_selected(track.side, reader.rate)
  }

  claim if succeeds { drive.position == old drive.position + steps_inward() }
  claim every other: Track {
    other == track or identical(findings.on(other), (old findings).on(other))
  }

  claim identical(findings.earlier, old findings.earlier)
  claim if goal is :compare { TrackLog.keep never called }

  drive.seek(track, approach)
  if findings.rate is none {
    findings.rate = probe_rate(edit drive, first_rate_at(track))
    if findings.rate is not none { findings.on(track).note_mark(drive.now) }
  }

  if findings.rate is not none { take_sectors(edit drive, edit findings, track, goal) }
}

// If each probe began with the same rate, some skew would keep the disk's own rate in an erased
// stretch of every track. Squares modulo a prime have no short pattern for it to follow.
fn first_rate_at(track: Track) -> Rate {
  Rate.all[track.position * track.position % 89 % Rate.all.size]
}

// Tries each rate in turn, which takes a revolution at most, and leaves the drive at the one found.
fn probe_rate(edit drive: Drive, first: Rate) -> Rate? {
  claim fails == is_change_seen()
  claim never uses Controller except [Drive.read, Drive.set_rate]
  claim Drive.read.calls.size <= 4
  claim before Drive.read(reader, _, length, deadline) {
    deadline - reader.now <= revolution_time / 4 and length == fields.header_size
  }

  for tried in 0..Rate.all.size {
    rate = Rate.all[(Int(first) + tried) % Rate.all.size]
    drive.set_rate(rate)
    if drive.read(:header, fields.header_size, drive.now + glance_time) is not none { return rate }
  }

  none
}

fn take_sectors(edit drive: Drive, edit findings: Findings, track: Track, goal: Goal) {
  claim fails == is_change_seen()
  claim never uses Controller except [Drive.read]
  claim before Controller.write(_, _) { not is_change_seen() }
  claim before TrackLog.keep(_, _, _) { is_same_disk() and goal is not :compare }
  claim identical(findings.earlier, old findings.earlier) and findings.rate == old findings.rate
  claim every other: Track {
    other == track or identical(findings.on(other), (old findings).on(other))
  }

  // No search for a header goes past one revolution, so at most one sector is read after that.
  claim before Drive.read(_, mark, length, deadline) {
    match mark {
      :header => deadline <= old drive.now + revolution_time and length == fields.header_size
      :payload => length <= 1024 + fields.checksum_size
    }
  }

  // Data is only looked for straight after a header, and never for long enough to find another
  // sector's. That's at least a whole data field away, and the smallest has 128 bytes.
  claim before Drive.read(_, mark, _, deadline) {
    if mark is :payload {
      last Drive.read(then, previous) returned some(_)
        and previous is :header
        and (deadline - then.now) * then.rate.kilobits < 128 * 8000
    }
  }

  claim before TrackLog.keep(_, sector, _) { is_just_read(sector) }
  claim before Findings.compare(_, on, sector) {
    on == track and is_just_read(sector) and is_same_disk()
  }

  start = drive.now
  loop {
    deadline = start + match goal {
      :glance if not findings.on(track).is_formatted() => glance_time
      :glance | :everything | :compare => revolution_time
      :retry(time) => time
    }

    field = drive.read(:header, fields.header_size, deadline) else return
    edit log = findings.on(track)
    log.note_mark(drive.now)
    header = Header.parse(field) else continue
    log.note_header(header, drive.now - drive.rate.time_for(fields.mark_size + fields.header_size))
    if log.sector_at(header.address) is not none { continue }

    sector = read_sector(edit drive, header) else continue
    if findings.earlier_bytes(track, header.address) is not none {
      findings.compare(track, sector)
      if findings.tally.has_difference { return }
    } else if goal is :compare {
      findings.on(track).note_skipped(header.address)
    } else {
      findings.on(track).keep(sector, is_retry: goal is :retry(_))
    }
  }
}

// Whether a sector is made of the last header and the data that was read after it.
spec fn is_just_read(sector: Sector) -> Bool {
  last Drive.read(mark: Mark.header) returned some(header)
    and fields.is_header_for(sector.header.address, header)
    and last Drive.read(mark: mark) returned some(field)
    and mark is :payload
    and field.size >= 2
    and sector.bytes() == field[..field.size - 2]
}

// Reads the data of the header that has just passed.
fn read_sector(edit drive: Drive, header: Header) -> Sector? {
  deadline = drive.now + drive.rate.time_for(data_mark_window)
  Sector.verify(header, try drive.read(:payload, header.field_size(), deadline))
}
