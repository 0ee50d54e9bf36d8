// The whole job, from starting the motor to stopping it.
import ./check
import ./controller { Controller }
import ./drive { DiskChanged, Drive, is_change_seen, is_motor_left_off, is_same_disk, steps_inward }
import ./earlier { Earlier }
import ./fields { Address, Sector }
import ./findings { Findings }
import ./layout { Layout }
import ./mechanism { Track, revolution_time }
import ./pass
import ./schedule { Schedule }
import ./summary { Ending }
import ./track_spacing
import ./turn { PassLimit }

pub type RevolutionLimit = Int where it >= 1, "must be at least 1"

pub type Rescue {
  pub readonly layout: Layout?,  // none if no header could be read
  pub readonly findings: Findings,
  pub readonly schedule: Schedule,
  pub readonly turning_time: Int,
  pub readonly ending: Ending,
}
  claim if @layout is some(found) and found.is_spacing_clear {
    track_spacing.is_borne_out(@findings, found.spacing)
  }

  // A resumed job only has a result if its disk passed the check.
  claim if @findings.earlier is some(earlier) {
    @findings.tally.matches.size >= 4
      and not @findings.tally.has_difference
      and @layout is some(found)
      and earlier.fits_in(found)
  }

// Where the limit of revolutions stopped the first passes, if it did. That may be outside the
// layout, which only covers what has been heard so far.
pub fn Rescue.first_unread(self) -> Track? {
  if @ending is not :out_of_revolutions { return none }
  @schedule.first_unread(try @layout?.spacing)
}

// The disk in the drive wasn't shown to be the one that the earlier rescue came from.
pub data NotSameDisk {}

pub fn run(
  pass_limit: PassLimit,
  earlier: Earlier? = none,
  revolution_limit: RevolutionLimit? = none,
) -> Rescue {
  // No track gets more passes than it's allowed, and nothing is read outside a pass.
  claim before pass.make_pass(track: track) { pass_count(track, earlier) < pass_limit }
  claim never uses Drive.read except [pass.make_pass]
  claim never uses Controller.write except [Drive.start, pass.make_pass, Drive.stop]

  // No pass begins once the disk has turned as often as it may. A pass begins with its seek.
  claim before pass.make_pass(drive: start) {
    if revolution_limit is some(allowed) { start.turning_time() < allowed * revolution_time }
  }

  // The limit of revolutions only ends a job that has used it up, and that had another pass to
  // make.
  claim if succeeds and result.ending is :out_of_revolutions {
    revolution_limit is some(allowed)
      and result.turning_time >= allowed * revolution_time
      and last Schedule.next_turn returned some(_)
  }

  // A job only counts as finished if no other pass was due, so none was stopped.
  claim if succeeds and result.ending is :finished { last Schedule.next_turn returned none }

  // Until four witnesses match, only the check's tracks are read. After a difference, none is.
  claim before pass.make_pass(findings: known, track: track) {
    if earlier is some(before) {
      not known.tally.has_difference
        and (known.tally.matches.size >= 4 or check.tracks(before, pass_limit).has(track))
    }
  }

  claim never uses Findings.compare except [pass.take_sectors]
  claim if succeeds { identical(result.findings.earlier, earlier) }

  // Only the pass that finds the rate both probes and takes sectors.
  claim before pass.probe_rate(_, _) { pass.take_sectors never called }

  // Each pass begins with the head where the driver believes, counting steps from position 0.
  claim before pass.make_pass(drive: start) { is_head_at(start.position) }

  // No track is retried until every track has had a pass.
  claim before pass.make_pass(track: track, goal: goal) {
    if pass_count(track, earlier) > 0 and goal is not :compare { has_read_every_track(earlier) }
  }

  // A track's first pass is never spent on comparing alone.
  claim before pass.make_pass(track: track, goal: goal) {
    if goal is :compare { pass_count(track, earlier) > 0 }
  }

  // A job that isn't cut short leaves no track out.
  claim if succeeds and result.ending is :finished { has_read_every_track(earlier) }

  // Nor does one that runs out of revolutions, unless it names a track that it left.
  claim if succeeds and result.ending is :out_of_revolutions and result.first_unread() is none {
    if result.layout is some(found) {
      every track: Track {
        track.position % found.spacing != 0 or pass_count(track, earlier) > 0
      }
    }
  }

  // A sector is kept only if the drive has said, since it was read, that the disk is still the
  // same.
  claim before findings.TrackLog.keep(_, _, _) { is_same_disk() }
  claim never uses findings.TrackLog.keep except [pass.take_sectors]

  // A change ends the job, and is reported.
  claim before Controller.write(register, _) {
    if is_change_seen() { register is not :command }
  }

  claim if succeeds { (result.ending is :disk_changed) == is_change_seen() }
  claim if earlier is none { succeeds }

  claim is_motor_left_off()

  var findings = Findings.new(earlier), drive = Drive.new(findings.rate)
  var schedule = Schedule.new(pass_limit, findings), ending = Ending.finished
  {
    drive.start()
    while not findings.tally.has_difference {
      invariant schedule.pass_limit == pass_limit and identical(findings.earlier, earlier)
      invariant findings.rate is not none or pass.take_sectors never called
      invariant is_head_at(drive.position) and not is_change_seen()
      invariant every track: Track { pass_count(track, earlier) == schedule.pass_count(track) }
      invariant if schedule.spacing == 2 { is_double_spacing_shown() }

      turn = schedule.next_turn(findings, drive) else break
      if revolution_limit is some(allowed) and drive.turning_time() / revolution_time >= allowed {
        ending = :out_of_revolutions
        break
      }

      pass.make_pass(edit drive, edit findings, turn.track, turn.approach, turn.goal)
      schedule.record(turn)
    }
  } catch DiskChanged(_) {
    ending = :disk_changed
  }

  turning_time = drive.stop()
  if findings.tally.has_difference or findings.needs_check() { fail NotSameDisk {} }
  found = schedule.infer_layout(findings)
  if earlier is not none and found is none { fail NotSameDisk {} }
  Rescue { layout: found, findings, schedule, turning_time, ending }
}

spec fn is_head_at(position: Int) -> Bool {
  Drive.start returned _ and after Drive.start returned _ { steps_inward() == position }
}

spec fn passes_made(over: Track) -> Int { pass.make_pass(track: over).calls.size }

spec fn pass_count(track: Track, earlier: Earlier?) -> Int {
  passes_made(track) + (earlier?.pass_count(track) else 0)
}

// Positions may be left out only once the disk has shown that it has nothing there.
spec fn has_read_every_track(earlier: Earlier?) -> Bool {
  every track: Track {
    pass_count(track, earlier) > 0 or (track.position % 2 == 1 and is_double_spacing_shown())
  }
}

spec fn is_double_spacing_shown() -> Bool {
  any track_spacing.clear_spacing(_) returned spacing { spacing == 2 }
}

// The disk's sectors in order of cylinder, side and number, with zeros for each that was lost.
pub fn image(findings: Findings, layout: Layout) -> List<u8> {
  claim is_image_of(result, findings, layout)
  claim if findings.earlier is some(earlier) and earlier.fits_in(layout) {
    keeps_all_of(earlier, result, layout)
  }

  var bytes = List<u8>()
  addresses = layout.addresses()
  for place, address in addresses {
    invariant bytes.size == place * layout.sector_size()
    invariant every done in 0..place {
      appears_at(bytes, bytes_for(findings, layout, addresses[done]), done * layout.sector_size())
    }

    match findings.recovered(layout, address) {
      some(recovered) => bytes.extend(recovered)
      none => bytes.grow_by(fields.sector_size(address.size_code), 0)
    }
  }

  bytes
}

// Every sector is in its own place, whatever was lost before it, and there's nothing else.
pub spec fn is_image_of(bytes: [u8], findings: Findings, layout: Layout) -> Bool {
  size = layout.sector_size()
  bytes.size == layout.sector_count() * size and every address: Address {
    if layout.has(address) {
      appears_at(bytes, bytes_for(findings, layout, address), layout.place_of(address) * size)
    }
  }
}

// Every sector that the earlier job recovered is in this image, unchanged, at its own address.
pub spec fn keeps_all_of(earlier: Earlier, bytes: [u8], layout: Layout) -> Bool {
  every address: Address {
    if earlier.has_recovered(address) {
      layout.has(address)
        and earlier.image_at(address).size == layout.sector_size()
        and appears_at(
          bytes,
          earlier.image_at(address),
          layout.place_of(address) * layout.sector_size(),
        )
    }
  }
}

// What was recovered under this address, from the track where it belongs, or else zeros.
spec fn bytes_for(findings: Findings, layout: Layout, address: Address) -> [u8] {
  require layout.has(address)

  track = layout.track_of(address)
  if findings.earlier_bytes(track, address) is some(bytes) { return bytes }
  match findings.on(track).sector_at(address) {
    some(sector) if findings.is_recovered(layout, address) => sector.bytes()
    else => repeated_byte(0, layout.sector_size())
  }
}
