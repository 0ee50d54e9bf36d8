// The surface of a simulated disk: which fields pass the head, when, and how they're damaged.
import random
import ../fields { Address, Mark }
import ../mechanism { Direction, Rate, Track, revolution_time }
import ./description { Description, Fault }

// The bytes from the start of a header's mark to the start of its data's.
const data_mark_offset = 44

// What formatting leaves in a sector.
const filler = u8(0xe5)

pub type Disk {
  description: Description,
  contents: List<u8>,  // The sectors in order of cylinder, side and number.
  numbers: List<u8>,   // The sector numbers in the order that they pass the head.
}

// What decides how a track sounds to the head.
pub data Head { track: Track, arrived: Direction, rate: Rate }

// A field, with the time at which its mark reaches the head.
pub data Field { at: Int, bytes: List<u8> }

pub fn Disk.new(description: Description, take contents: List<u8>) -> Disk {
  require contents.size <= description.capacity()

  contents.grow_to(description.capacity(), filler)
  Disk { description, contents, numbers: interleaved_numbers(description) }
}

// When this disk is swapped, in microseconds, and for which. The second one is healthy and has the
// same format, so nothing that's read from it gives it away.
pub fn Disk.swap(self) -> (Int, Disk)? {
  time = 1000 * Int(try @description.swap_after_ms)
  second = Description { ..@description, damage: [], swap_after_ms: none }
  (time, Disk.new(second, labeled_contents(second, "Second disk")))
}

// Contents in which every sector is different, and says where it belongs.
pub fn labeled_contents(description: Description, label: Str) -> List<u8> {
  var contents = List<u8>()
  for cylinder in 0..description.cylinders {
    for side in 0..description.sides {
      for index in 0..description.sectors {
        line =
          "{label}, cylinder {cylinder}, side {side}, sector {description.first_sector + index}"
        contents.extend("{line.pad_end(description.sector_size - 1)}\n")
      }
    }
  }

  contents
}

fn interleaved_numbers(description: Description) -> List<u8> {
  count = description.sectors
  var slots = List<u8?>.filled(count, none), slot = 0
  for index in 0..count {
    while slots[slot] is not none { slot = (slot + 1) % count }
    slots[slot] = u8(index + description.first_sector)
    slot = (slot + description.interleave) % count
  }

  slots.filter_map(number => number)
}

// Returns the first field of this kind whose mark comes at `from` or later, and before `until`.
pub fn Disk.next_field(self, mark: Mark, head: Head, from: Int, until: Int) -> Field? {
  Description { spacing, cylinders, sides, sectors, skew, seed, .. } = @description
  Track { position, side } = head.track
  cylinder = position / spacing
  is_formatted = position % spacing == 0 and cylinder < cylinders and side < sides
  if not is_formatted or head.rate != @description.data_rate() { return none }

  offset = if mark is :header { 0 } else { head.rate.time_for(data_mark_offset) }
  track_index = cylinder * sides + side

  // Slots are counted from time 0, so each passing of a sector has its own luck.
  for slot in from * sectors / revolution_time..=until * sectors / revolution_time {
    at = slot * revolution_time / sectors + offset
    if at < from or at >= until { continue }

    number = @numbers[(slot - track_index * skew).floor_mod(sectors)]
    address = Address {
      cylinder: u8(cylinder),
      side: u8(side),
      number,
      size_code: @description.size_code(),
    }

    var luck = random.stream(seed, slot)
    faults = @faults_at(address, head.arrived, edit luck)
    bytes = match mark {
      :header => header_field(address, faults, edit luck)
      :payload => data_field(@sector_bytes(track_index, number), faults, edit luck)
    }

    if bytes is some(found) { return Field { at, bytes: found } }
  }

  none
}

fn Disk.faults_at(
  self,
  address: Address,
  arrived: Direction,
  edit luck: random.Rng,
) -> List<Fault> {
  var faults = List<Fault>()
  for damage in @description.damage {
    if damage.covers(address)
        and damage.unless_moving != arrived
        and luck.below(100) < damage.percent {
      faults.push(damage.fault)
    }
  }

  faults
}

fn Disk.sector_bytes(self, track_index: Int, number: u8) -> [u8] {
  size = @description.sector_size
  start = (track_index * @description.sectors + number - @description.first_sector) * size
  @contents[start..start + size]
}

fn header_field(address: Address, faults: [Fault], edit luck: random.Rng) -> List<u8>? {
  if faults.has(:erased) { return none }

  // This swaps cylinders 1 and 2, which is the mistake most likely to fool a driver about spacing.
  cylinder = if faults.has(:wrong_cylinder) { address.cylinder ^ 3 } else { address.cylinder }
  side = if faults.has(:wrong_side) { address.side ^ 1 } else { address.side }
  var field = with_checksum(:header, [cylinder, side, address.number, address.size_code])
  if faults.has(:bad_header) { spoil(edit field, edit luck) }
  field
}

fn data_field(bytes: [u8], faults: [Fault], edit luck: random.Rng) -> List<u8>? {
  if faults.has(:erased) or faults.has(:no_data_mark) { return none }

  // A sector that was meant for another place has a good checksum on the wrong bytes.
  var field = if faults.has(:wrong_cylinder) or faults.has(:wrong_side) {
    with_checksum(:payload, luck.bytes(bytes.size))
  } else {
    with_checksum(:payload, bytes)
  }

  if faults.has(:bad_data) { spoil(edit field, edit luck) }
  field
}

fn with_checksum(mark: Mark, bytes: [u8]) -> List<u8> {
  concat([bytes, fields.checksum(mark, bytes).be_bytes()])
}

// Changes one byte, which a 16-bit CRC always notices.
fn spoil(edit field: List<u8>, edit luck: random.Rng) {
  at = luck.below(field.size)
  field[at] ^= u8(1 + luck.below(255))
}
