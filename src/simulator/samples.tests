// Disks for the other modules' tests.
import ./description { Damage, Description, Fault }
import ./disk { Disk }
import ./machine { Machine }

// A disk that's quick to read in a test.
pub const small = Description {
  rate: 250,
  cylinders: 35,
  spacing: 2,
  sides: 1,
  sectors: 5,
  sector_size: 128,
}

pub fn small_with(damage: [Damage]) -> Description { Description { ..small, damage: copy damage } }

// A fault that always shows, in one sector of a cylinder.
pub fn fault_at(fault: Fault, cylinder: u8, number: u8) -> Damage {
  Damage { fault, cylinders: (cylinder, cylinder), sectors: (number, number) }
}

pub const two_bad_sectors = small_with([fault_at(:bad_data, 3, 2), fault_at(:bad_data, 6, 4)])

pub fn contents_of(described: Description) -> List<u8> { disk.labeled_contents(described, "Ann") }

// The disk's contents, with zeros in the sectors at these places in the image.
pub fn contents_without(described: Description, lost: [Int]) -> List<u8> {
  var contents = contents_of(described)
  size = described.sector_size
  for index in lost { contents[index * size..(index + 1) * size].fill(0) }
  contents
}

pub fn machine_with(described: Description, carriage: Int = 37) -> Machine {
  Machine.new(Disk.new(described, contents_of(described)), carriage)
}

pub fn machine_holding(described: Description, contents: [u8]) -> Machine {
  Machine.new(Disk.new(described, copy contents))
}
