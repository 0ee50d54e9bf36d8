// The whole job, from starting the motor to stopping it.
import ./drive { DiskChanged, Drive }
import ./fields { Address, Sector }
import ./findings { Findings }
import ./layout { Layout }
import ./mechanism { Track }
import ./pass
import ./schedule { PassLimit, Schedule }

pub type Rescue {
  pub readonly layout: Layout?,  // none if no header could be read
  pub readonly findings: Findings,
  pub readonly schedule: Schedule,
  pub readonly turning_time: Int,
  pub readonly was_disk_changed: Bool,
}

pub fn run(limit: PassLimit) -> Rescue {
  var drive = Drive.new(), findings = Findings.new(), schedule = Schedule.new(limit)
  var was_disk_changed = false
  read_disk(edit drive, edit findings, edit schedule) catch DiskChanged(_) {
    was_disk_changed = true
  }

  turning_time = drive.stop()
  spacing = schedule.spacing else layout.likely_spacing(findings)
  Rescue {
    layout: layout.infer(findings, spacing),
    findings,
    schedule,
    turning_time,
    was_disk_changed,
  }
}

fn read_disk(edit drive: Drive, edit findings: Findings, edit schedule: Schedule) {
  drive.start()
  while schedule.next_turn(findings, drive) is some(turn) {
    pass.make_pass(edit drive, edit findings, turn.track, turn.approach, turn.goal)
    schedule.record(turn)
  }
}

// The disk's sectors in order of cylinder, side and number, with zeros for each that was lost.
pub fn image(findings: Findings, layout: Layout) -> List<u8> {
  var bytes = List<u8>()
  for track in layout.tracks() {
    for address in layout.addresses_on(track) {
      match findings.on(track).sector_at(address) {
        some(sector) => bytes.extend(sector.bytes())
        none => bytes.grow_by(fields.sector_size(address.size_code), 0)
      }
    }
  }

  bytes
}
