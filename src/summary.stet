// What a map says, apart from how it's worded. report.stet makes a summary from a job,
// map_writer.stet draws it, and map_reader.stet reads it back.
import ./layout { Layout }
import ./mechanism { Track }

// A job is only out of revolutions if its limit of them stopped a pass.
pub type Ending = finished | disk_changed | out_of_revolutions

// A sector's fate. The legend's words for each are in `map_writer.meaning`.
pub table Outcome | symbol: Str | is_lost: Bool {
  recovered       | "."         | false
  retried         | "+"         | false
  bad_data        | "D"         | true
  wrong_address   | "A"         | true
  unchecked       | "S"         | true
  no_header       | "H"         | true
  unread          | "?"         | true
}

pub type Revolutions = Decimal(1)

// All that a map says about a disk whose layout was found.
pub data Summary {
  ending: Ending,
  layout: Layout,
  revolutions: Revolutions,        // of all the jobs
  latest: Share? = none,           // what the latest job added, if it went on from another
  outcomes: List<Outcome>,         // for each sector, in the order of the image
  passes: List<Size>,              // for each track, in the same order
  first_unread: Track? = none,     // where the first passes ran out of revolutions
  warns_of_numbers: Bool = false,  // Older versions never did.
}

pub spec fn Summary.is_complete(self) -> Bool {
  @outcomes.size == @layout.sector_count() and @passes.size == @layout.cylinders * @layout.sides
}

pub data Share { sectors: Int, revolutions: Revolutions }

pub fn Summary.recovered_count(self) -> Size { @outcomes.count(outcome => not outcome.is_lost) }

// A first or last number that was never heard could as well belong at the other end of the range.
pub fn Summary.are_numbers_a_guess(self) -> Bool {
  slots = @layout.sectors_per_track()
  [0, slots - 1].any(
    slot => @outcomes.chunks(slots).all(track => track[slot] is :no_header | :unread)
  )
}
