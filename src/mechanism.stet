// What the drive's data sheet says about its moving parts. Times are in microseconds.

pub const revolution_time = 200_000  // 300 rpm
pub const spin_up_time = 500_000
pub const step_time = 3_000
pub const settle_time = 15_000

// The head reads at this many positions, counted from the rim. Its carriage can go one step further
// at each end, so every position can be reached from either direction.
pub const position_count = 84

pub type Position = Int where 0 <= it < position_count
pub type Side = Int where 0 <= it <= 1

// A ring on one side of the disk, named by where the head is and not by what's written there.
pub data Track { position: Position, side: Side }

pub const track_count = 2 * position_count

pub fn Track.index(self) -> Int { 2 * @position + @side }

// In order of their indexes.
pub const all_tracks: List<Track> =
  List.filled_by(track_count, index => Track { position: index / 2, side: index % 2 })

// The steps from one cylinder to the next. A 40-track disk has them two apart.
pub type Spacing = Int where 1 <= it <= 2

// The head stops a little off center, on the side that it came from.
pub table Direction | step: Int {
  inward            | 1
  outward           | -1
}

pub fn Direction.opposite(self) -> Direction {
  match self {
    :inward => :outward
    :outward => :inward
  }
}

pub table Rate | kilobits: Int {
  k250         | 250
  k300         | 300
  k500         | 500
  k1000        | 1000
}

// How long this many bytes take to pass the head.
pub fn Rate.time_for(self, bytes: Size) -> Int { bytes * 8000 / @kilobits }
