// The JSON file that says what's in the simulated drive. The driver never sees it.
import json { Json }
import ../fields
import ../mechanism { Direction, Rate, Side, Spacing, position_count, revolution_time }

// Besides its data, a sector takes this many bytes of a track for its marks, header and gaps.
const sector_overhead = 54

pub type Kilobits = Int where it is 250 | 300 | 500 | 1000, "must be 250, 300, 500 or 1000"
pub type SectorSize = Int where it is 128 | 256 | 512 | 1024, "must be 128, 256, 512 or 1024"
pub type Cylinders = Int where 1 <= it <= position_count
pub type Sides = Int where 1 <= it <= 2
pub type Sectors = Int where 4 <= it <= 255
pub type Percent = Int where 0 <= it <= 100
pub type Span = (u8, u8) where it.0 <= it.1, "must be [first, last]"

pub data Description is Json {
  rate: Kilobits,
  cylinders: Cylinders,
  spacing: Spacing = 1,
  sides: Sides,
  sectors: Sectors,
  sector_size: SectorSize,
  first_sector: u8 = 1,
  interleave: u8 = 1,  // the slots from one sector to the next in number
  skew: u8 = 0,        // the slots by which each track is turned from the one before
  seed: u64 = 0,
  damage: List<Damage> = [],
  swap_after_ms: u32? = none,  // when someone puts in another disk of the same format
}
  where cylinders * spacing <= position_count, "the cylinders go past the head's last position",
    sectors + first_sector <= 256, "the sector numbers go past 255",
    sectors * (sector_size + sector_overhead) * 8000 <= rate * revolution_time,
    "the sectors don't fit on a track at that rate"

// A fault in the sectors that match all of `cylinders`, `side` and `sectors` that are given.
pub data Damage is Json {
  fault: Fault,
  cylinders: Span? = none,
  side: Side? = none,
  sectors: Span? = none,
  percent: Percent = 100,            // how often the fault shows when a sector passes
  unless_moving: Direction? = none,  // it never shows if the head arrived this way
}

pub type Fault = bad_data | bad_header | no_data_mark | wrong_cylinder | wrong_side | erased

pub fn Description.data_rate(self) -> Rate {
  Rate.all.first_where(rate => rate.kilobits == @rate) else panic("Kilobits has only the rates")
}

pub fn Description.size_code(self) -> fields.SizeCode {
  u8(u64(@sector_size / 128).trailing_zeros())
}

pub fn Description.capacity(self) -> Size { @cylinders * @sides * @sectors * @sector_size }

pub fn Damage.covers(self, address: fields.Address) -> Bool {
  is_within(address.cylinder, @cylinders)
    and is_within(address.number, @sectors)
    and (@side is none or @side == Int(address.side))
}

fn is_within(number: u8, span: Span?) -> Bool {
  (first, last) = span else return true
  first <= number <= last
}
