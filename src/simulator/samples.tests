// Disks for the other modules' tests.
import ../controller { Controller }
import ../earlier { Earlier }
import ../report
import ../rescue { Rescue }
import ../schedule { PassLimit }
import ./description { Damage, Description }
import ./disk { Disk }
import ./machine { Machine }

// A disk that's quick to read in a test.
pub const small = Description {
  rate: 250,
  cylinders: 35,
  spacing: 2,
  sides: 1,
  sectors: 5,
  sector_size: 128,
}

pub fn small_with(damage: [Damage]) -> Description { Description { ..small, damage: copy damage } }

pub fn contents_of(described: Description) -> List<u8> { disk.labeled_contents(described, "Ann") }

pub fn machine_with(described: Description, carriage: Int = 37) -> Machine {
  Machine.new(Disk.new(described, contents_of(described)), carriage)
}

pub fn machine_holding(described: Description, contents: [u8]) -> Machine {
  Machine.new(Disk.new(described, copy contents))
}

// What a later job would read from this one's folder.
pub fn saved(job: Rescue) -> Earlier {
  layout = job.layout else panic("no layout was found")
  Earlier.parse(report.map(job), rescue.image(job.findings, layout))
}

pub fn earlier_of(described: Description, limit: PassLimit = 1) -> Earlier {
  saved(with Controller = machine_with(described) { rescue.run(limit) })
}
