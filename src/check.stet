// The check that a resumed job has the same disk as the earlier rescue.
//
// The job begins with one pass over each of the check's tracks, until enough witnesses have
// matched. If those tracks run out first, the check has failed. It also fails if an earlier sector
// differs at any time, since every pass of the job compares those that it can read.
import ./drive { Drive }
import ./earlier { Earlier }
import ./fields { Address, Sector }
import ./mechanism { Direction, Track, revolution_time, track_count }
import ./turn { Goal, PassLimit, Turn }

pub const witnesses_needed = 4
const most_tracks = 8

// Any disk may have the same filler in the sectors that were never used: one byte repeated, or a
// pattern that shows in more than one of them.
pub fn is_witness(earlier: Earlier, track: Track, address: Address) -> Bool {
  claim result
    == (earlier.bytes_at(track, address) is some(bytes)
      and not earlier.has_twin(address)
      and any one in bytes {
        any other in bytes { one != other }
      })

  earlier.bytes_at(track, address) is some(bytes)
    and not earlier.twins.has(address)
    and bytes.any(byte => byte != bytes[0])
}

fn witnesses_on(earlier: Earlier, track: Track) -> Int {
  earlier.layout().addresses_on(track).count(address => is_witness(earlier, track, address))
}

// Whether the tracks that may still be read have enough witnesses.
pub fn is_possible(earlier: Earlier, pass_limit: PassLimit) -> Bool {
  readable = earlier.tracks_with_a_pass_left(pass_limit)
  readable.sum(track => witnesses_on(earlier, track)) >= witnesses_needed
}

// The tracks that the check may read, in its order.
pub fn tracks(earlier: Earlier, pass_limit: PassLimit) -> List<Track> {
  claim result.size <= 8
  claim every track in result { earlier.pass_count(track) < pass_limit }

  var chosen =
    earlier.tracks_with_a_pass_left(pass_limit).filter(track => witnesses_on(earlier, track) > 0)
  chosen.sort_by(track => (earlier.losses_on(track), earlier.pass_count(track), -track.index()))
  chosen.truncate(most_tracks)
  chosen
}

// `counts` has each track's passes so far, by its index. Returns none once the tracks have run out.
pub fn next_turn(
  earlier: Earlier,
  pass_limit: PassLimit,
  counts: [Size],
  is_any_unread: Bool,
  drive: Drive,
) -> Turn? {
  require counts.size == track_count

  track = try tracks(earlier, pass_limit)
    .first_where(track => counts[track.index()] == earlier.pass_count(track))

  // Unless this is the track's first pass, to take anything from it would be a retry, which has to
  // wait until no track is unread.
  goal: Goal = if counts[track.index()] == 0 {
    :everything
  } else if is_any_unread {
    :compare
  } else {
    :retry(revolution_time)
  }

  Turn { track, approach: approach(track, drive), goal }
}

// This changes with each cylinder, so that a disk which reads from only one direction can pass.
fn approach(track: Track, drive: Drive) -> Direction {
  if track.position == drive.position { drive.arrived } else { drive.arrived.opposite() }
}

// What comparing has shown so far.
pub type Tally {
  pub readonly matches: Set<Address> = Set(),  // the witnesses that this disk has too
  pub readonly has_difference: Bool = false,   // whether an earlier sector has other bytes here
}

pub fn Tally.new() -> Tally { Tally {} }

pub fn Tally.has_enough_matches(self) -> Bool { @matches.size >= witnesses_needed }

pub fn Tally.add(edit self, earlier: Earlier, track: Track, sector: Sector) {
  address = sector.header.address
  if earlier.bytes_at(track, address) != sector.bytes() {
    @has_difference = true
  } else if is_witness(earlier, track, address) {
    @matches.add(address)
  }
}

// A difference is never forgotten, and only a witness with the very same bytes is a match.
pub spec fn Tally.follows(
  self,
  before: Tally,
  earlier: Earlier,
  track: Track,
  sector: Sector,
) -> Bool {
  @has_difference
      == (before.has_difference or earlier.bytes_at(track, sector.header.address) != sector.bytes())
    and every address: Address {
      @matches.has(address)
        == (before.matches.has(address)
          or (address == sector.header.address
            and is_witness(earlier, track, address)
            and earlier.image_at(address) == sector.bytes()))
    }
}
