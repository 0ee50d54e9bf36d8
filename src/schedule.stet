// Decides which track gets the next pass, and counts the passes that each has had.
import ./check
import ./drive { Drive }
import ./findings { Findings }
import ./inference
import ./layout { Layout }
import ./mechanism { Direction, Spacing, Track, revolution_time, track_count }
import ./track_spacing { clear_spacing, likely_spacing }
import ./turn { Goal, PassLimit, Turn }

// Few disks are formatted from this position on.
const first_spare_position = 80

// A second side that has been silent still gets a whole revolution on one cylinder in this many.
// It's odd, so that those cylinders are approached from both directions.
const side_check_interval = 7

pub type Schedule {
  pub readonly pass_limit: PassLimit,
  pub readonly spacing: Spacing? = none,  // It's none until it's clear, and then never changes.
  passes: List<Size>,  // with the earlier map's
  approaches: List<Direction?> = List.filled(track_count, none),  // each track's last, in this job
} where passes.size == track_count, approaches.size == track_count

pub fn Schedule.new(pass_limit: PassLimit, findings: Findings) -> Schedule {
  claim result.pass_limit == pass_limit and result.spacing is none
  claim every track: Track { result.pass_count(track) == findings.earlier_passes(track) }

  prove every track: Track { mechanism.all_tracks[track.index()] == track }
  Schedule { pass_limit, passes: mechanism.all_tracks.map(track => findings.earlier_passes(track)) }
}

pub fn Schedule.pass_count(self, track: Track) -> Size { @passes[track.index()] }

pub fn Schedule.record(edit self, turn: Turn) {
  claim every track: Track {
    @pass_count(track) == (old self).pass_count(track) + Int(track == turn.track)
  }

  @passes[turn.track.index()] += 1
  @approaches[turn.track.index()] = turn.approach
}

// Returns none when the job is done, or the check has ended short.
pub fn Schedule.next_turn(edit self, findings: Findings, drive: Drive) -> Turn? {
  claim @pass_limit == old @pass_limit and @passes == old @passes
  claim if old @spacing is not none { @spacing == old @spacing }
  claim if @spacing != old @spacing { @spacing == clear_spacing(findings) }
  claim if @spacing != old @spacing {
    any clear_spacing(_) returned found { found == @spacing }
  }

  claim if result is some(turn) { @pass_count(turn.track) < @pass_limit }
  claim if result is some(turn) and findings.needs_check() {
    findings.earlier is some(earlier) and check.tracks(earlier, @pass_limit).has(turn.track)
  }

  claim if result is none and not findings.needs_check() { @has_read_every_track(@spacing else 1) }

  claim if result is some(turn) and @pass_count(turn.track) > 0 and turn.goal is not :compare {
    @has_read_every_track(@spacing else 1)
  }

  claim if result is some(turn) and turn.goal is :compare { @pass_count(turn.track) > 0 }

  if @spacing is none { @spacing = clear_spacing(findings) }
  if findings.earlier is some(earlier) and findings.needs_check() {
    is_any_unread = @first_unread(@spacing else 1) is not none
    return check.next_turn(earlier, @pass_limit, @passes, is_any_unread, drive)
  }

  // Even positions have cylinders at either spacing, so they go first while it's in doubt.
  if @spacing is none and @first_unread(2) is some(track) { return first_pass(track, 2, findings) }

  stride = @spacing else 1
  if @first_unread(stride) is some(track) { return first_pass(track, stride, findings) }

  // A retry may show more of the layout, such as a sector number that no first pass could read.
  disk = @infer_layout(findings) else return @next_search_for_header(findings)
  looks = looks_due(disk, @pass_limit, track => @pass_count(track))
  if findings.earlier is none {
    return @next_retry(disk.tracks() + looks, findings, disk, drive)
  }

  // No map remembers a look, so short jobs in a row would each spend their revolutions on it first.
  @next_retry(disk.tracks(), findings, disk, drive) else @next_retry(looks, findings, disk, drive)
}

// The cylinder past the end may only have seemed blank, so after its first pass it gets one look
// from the other direction. `resume.refusal` asks this too, to tell whether a job has work left.
pub fn looks_due(
  disk: Layout,
  pass_limit: PassLimit,
  pass_count: fn(Track) -> Size,
) -> List<Track> {
  disk.tracks_past_the_end().filter(track => pass_count(track) == 1 and pass_limit > 1)
}

pub fn Schedule.infer_layout(self, findings: Findings) -> Layout? {
  inference.infer(findings, @spacing else likely_spacing(findings))
}

// Until a good header shows a layout, the tracks that have marks are retried in rounds.
fn Schedule.next_search_for_header(self, findings: Findings) -> Turn? {
  claim if result is some(turn) {
    @pass_count(turn.track) < @pass_limit and findings.earlier is none
  }

  if findings.earlier is not none { return none }  // What's been heard contradicts its layout.
  track = try mechanism.all_tracks
    .filter(track => findings.on(track).is_formatted() and @pass_count(track) < @pass_limit)
    .min_by(track => @pass_count(track))
  Turn { track, approach: @next_approach(track), goal: :retry(revolution_time) }
}

// A track's passes alternate. A map has no directions, so a resumed job starts from its count.
fn Schedule.next_approach(self, track: Track) -> Direction {
  if @approaches[track.index()] is some(latest) { return latest.opposite() }
  first = first_approach(track)
  if @pass_count(track) % 2 == 0 { first } else { first.opposite() }
}

// Retries go in rounds, so that no track is worn while another waits for its chance. Within a
// round, the next is the one that would be over soonest.
fn Schedule.next_retry(
  self,
  tracks: [Track],
  findings: Findings,
  disk: Layout,
  drive: Drive,
) -> Turn? {
  claim if result is some(turn) {
    @pass_count(turn.track) < @pass_limit and turn.goal is :retry(_)
  }

  var choices = List<(Turn, Int)>()
  for track in tracks {
    if @pass_count(track) >= @pass_limit { continue }
    recovered = disk.addresses_on(track).filter(address => findings.has_sector(track, address))
    if recovered.size == disk.sectors_per_track() { continue }

    // An earlier job's sector has no time until this one hears its header.
    log = findings.on(track)
    times = recovered.filter_map(address => try log.headers.get(address))
    approach = @next_approach(track)
    seek_time = drive.seek_time(track, approach)
    listening = listening_time(times, disk.sectors_per_track(), drive.now + seek_time)
    choices.push((Turn { track, approach, goal: :retry(listening) }, seek_time + listening))
  }

  choices.min_by(((turn, time)) => (@pass_count(turn.track), time))?.0
}

// How long a retry has to listen for every missing header to pass, given when the recovered sectors
// passed. A missing one may never have been heard, so this goes by where it can't be: it takes a
// revolution, and cuts off the slots at its end that are known to be done.
fn listening_time(recovered: [Int], slots: Int, arrival: Int) -> Int {
  require slots >= 1
  claim result <= revolution_time

  clearance = revolution_time / slots * 99 / 100  // Headers are a slot apart, to within 1%.
  var end = revolution_time
  for wait in reverse recovered.map(time => (time - arrival).floor_mod(revolution_time)).sorted() {
    if wait + clearance < end { break }
    end = wait - clearance
  }

  end
}

pub fn Schedule.first_unread(self, spacing: Spacing) -> Track? {
  claim if result is some(track) { @pass_count(track) == 0 } else { @has_read_every_track(spacing) }

  try mechanism.all_tracks.first_where(
    track => @pass_count(track) == 0 and track.position % spacing == 0
  )
}

pub spec fn Schedule.has_read_every_track(self, spacing: Spacing) -> Bool {
  every track: Track {
    if track.position % spacing == 0 { @pass_count(track) > 0 }
  }
}

fn first_pass(track: Track, spacing: Spacing, findings: Findings) -> Turn {
  goal: Goal = if is_likely_blank(track, spacing, findings) { :glance } else { :everything }
  Turn { track, approach: first_approach(track), goal }
}

// This changes every two positions, so that a disk which reads from only one direction still shows
// its whole extent. It mustn't depend on the spacing or on the order of the passes, since a later
// job can't tell how long the spacing was in doubt.
fn first_approach(track: Track) -> Direction {
  if track.position / 2 % 2 == 0 { :outward } else { :inward }
}

// A glance can fall in an erased stretch, and a side or a last cylinder that's missed is never
// retried. So some of side 1's tracks, and the track after a formatted one, get a whole revolution.
fn is_likely_blank(track: Track, spacing: Spacing, findings: Findings) -> Bool {
  if track.position >= first_spare_position {
    not findings.is_formatted(Track { ..track, position: track.position - spacing })
  } else {
    is_checked = track.position / spacing % side_check_interval == 0
    track.side == 1 and not is_checked and not findings.is_side_formatted(1)
  }
}
