// Disks of any format for tests to draw, and a plain model of what a rescue should get from them.
import ../fields
import ../mechanism { Direction, Side, Spacing }
import ./description { Damage, Description, Fault, Kilobits, SectorSize, Sides }
import ./samples

// Damage that always shows, on part of one track. Its numbers wrap around to fit the disk.
pub data Scratch {
  fault: Fault,
  cylinder: i8,
  side: Side,
  from: i8,
  to: i8,
  unless_moving: Direction?,
}

// These are too few to hide a disk's layout, which the model takes as known.
pub type Scratches = List<Scratch> where it.size <= 12

pub data DrawnDisk {
  rate: Kilobits,
  sector_size: SectorSize,
  spare_slots: u8,  // With none, the track is as full as it can be.
  first_sector: u8,
  spacing: Spacing,
  is_long: Bool,
  sides: Sides,
  interleave: u8,
  skew: u8,
  scratches: Scratches,
}

pub fn DrawnDisk.description(self) -> Description {
  most_sectors = @rate * 25 / (@sector_size + 54)
  sectors = most_sectors - @spare_slots % (most_sectors - 3)
  first_sector = min(Int(@first_sector), 256 - sectors)
  cylinders = if @is_long { 80 / @spacing } else { 35 }
  damage = @scratches.map(scratch => {
    cylinder = u8(Int(scratch.cylinder).floor_mod(cylinders))
    from = u8(first_sector + Int(scratch.from).floor_mod(sectors))
    to = u8(first_sector + Int(scratch.to).floor_mod(sectors))
    Damage {
      fault: scratch.fault,
      cylinders: (cylinder, cylinder),
      side: scratch.side % @sides,
      sectors: (min(from, to), max(from, to)),
      unless_moving: scratch.unless_moving,
    }
  })

  Description {
    rate: @rate,
    cylinders,
    spacing: @spacing,
    sides: @sides,
    sectors,
    sector_size: @sector_size,
    first_sector: u8(first_sector),
    interleave: @interleave,
    skew: @skew,
    damage,
  }
}

// The map's symbol for each sector, in the order of the image, once it has been tried from both
// directions. It's "." for any that's recovered. Each fault has to show every time.
pub fn expected_symbols(described: Description) -> Text {
  var symbols = ""
  for cylinder in 0..described.cylinders {
    for side in 0..described.sides {
      for index in 0..described.sectors {
        address = fields.Address {
          cylinder: u8(cylinder),
          side: u8(side),
          number: u8(described.first_sector + index),
          size_code: 0,
        }

        symbols.add(symbol_for(described.damage.filter(damage => damage.covers(address))))
      }
    }
  }

  symbols
}

fn symbol_for(damage: [Damage]) -> Str {
  if Direction.all.any(arrived => damage.all(one => one.unless_moving == arrived)) { return "." }
  if can_avoid(damage, [:erased, :bad_header, :wrong_cylinder, :wrong_side]) { return "D" }
  if can_avoid(damage, [:erased, :bad_header]) { "A" } else { "H" }
}

// Whether there's a direction from which none of these faults shows.
fn can_avoid(damage: [Damage], faults: [Fault]) -> Bool {
  Direction.all.any(arrived => damage.all(one => {
    one.unless_moving == arrived or not faults.has(one.fault)
  }))
}

// What's become of a whole cylinder. One that's `one_way` has good headers from that direction
// only.
pub type Condition = sound | erased | misnumbered | one_way(Direction)

// A disk with so few cylinders that its spacing is hard to tell. Cylinder 0 is sound.
pub data Remnant { spacing: Spacing, later_cylinders: [Condition; 3] }

// Runs the test once for every such disk.
pub fn each_remnant() -> Remnant {
  Remnant {
    spacing: each(1, 2),
    later_cylinders: [each_condition(), each_condition(), each_condition()],
  }
}

fn each_condition() -> Condition {
  each(Condition.sound, :erased, :misnumbered, :one_way(:inward), :one_way(:outward))
}

pub fn Remnant.description(self) -> Description {
  var damage = List<Damage>()
  for index, condition in @later_cylinders {
    cylinders = (u8(index + 1), u8(index + 1))
    match condition {
      :sound => {}
      :erased => damage.push(Damage { fault: :erased, cylinders })
      :misnumbered => damage.push(Damage { fault: :wrong_cylinder, cylinders })
      :one_way(unless_moving) =>
        damage.push(Damage { fault: :bad_header, cylinders, unless_moving })
    }
  }

  Description { ..samples.small_with(damage), cylinders: 4, spacing: @spacing }
}

// Whether it has a mark at an odd position, or two more good cylinders than misnumbered ones.
pub fn Remnant.shows_spacing(self) -> Bool {
  [first, _, third] = @later_cylinders
  good = @later_cylinders.count(condition => condition is :sound | :one_way(_))
  (@spacing == 1 and (first is not :erased or third is not :erased))
    or good >= 2 + @later_cylinders.count(condition => condition is :misnumbered)
}
