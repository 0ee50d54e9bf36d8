import ./map_writer
import ./resume
import ./simulator/samples { contents_of, small }

// The map and the image of a rescue of `small`, in which each track had one pass and lost nothing.
pub data Files { summary: Summary, image: List<u8> }

pub fn whole() -> Files {
  summary = Summary {
    ending: :finished,
    layout: Layout {
      rate: :k250,
      spacing: 2,
      is_spacing_clear: true,
      cylinders: 35,
      sides: 1,
      first_sector: 1,
      last_sector: 5,
      size_code: 0,
    },
    revolutions: 64.5,
    outcomes: List.filled(175, Outcome.recovered),
    passes: List<Size>.filled(35, 1),
  }

  Files { summary, image: contents_of(small) }
}

pub fn Files.fill(edit self, from: Int, until: Int, byte: u8) {
  @image[from * 128..until * 128].fill(byte)
}

pub fn Files.lose(edit self, place: Int) {
  @summary.outcomes[place] = :bad_data
  @fill(place, place + 1, 0)
}

pub fn Files.parse(self) -> Earlier { resume.parse(map_writer.draw(@summary), @image) }

pub fn track_of(cylinder: Int) -> Track { Track { position: 2 * cylinder, side: 0 } }

test "a sector is found only under its own address, on its own track" {
  var files = whole()
  files.lose(17)
  earlier = files.parse()
  address = Address { cylinder: 3, side: 0, number: 2, size_code: 0 }
  expect earlier.bytes_at(track_of(3), address) == files.image[2048..2176]
  expect earlier.bytes_at(track_of(0), address) is none
  expect earlier.bytes_at(track_of(3), Address { ..address, number: each(0, 3, 6) }) is none
  expect earlier.bytes_at(track_of(3), Address { ..address, size_code: 1 }) is none
  expect earlier.bytes_at(track_of(35), Address { ..address, cylinder: 35 }) is none
}
