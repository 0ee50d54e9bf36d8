import ./simulator/samples { contents_of, small }

// The map and the image of a rescue of `small`, in which each track had one pass and lost nothing.
pub data Files { summary: Summary, image: List<u8> }

pub fn whole() -> Files {
  summary = Summary {
    ending: :finished,
    layout: Layout {
      rate: :k250,
      spacing: 2,
      is_spacing_clear: true,
      cylinders: 35,
      sides: 1,
      first_sector: 1,
      last_sector: 5,
      size_code: 0,
    },
    revolutions: 64.5,
    outcomes: List.filled(175, Outcome.recovered),
    passes: List<Size>.filled(35, 1),
  }

  Files { summary, image: contents_of(small) }
}

pub fn Files.fill(edit self, from: Int, until: Int, byte: u8) {
  @image[from * 128..until * 128].fill(byte)
}

pub fn Files.lose(edit self, place: Int) {
  @summary.outcomes[place] = :bad_data
  @fill(place, place + 1, 0)
}

pub fn Files.parse(self) -> Earlier { Earlier.parse(map_writer.draw(@summary), @image) }

pub fn track_of(cylinder: Int) -> Track { Track { position: 2 * cylinder, side: 0 } }

test "a sector is found only under its own address, on its own track" {
  var files = whole()
  files.lose(17)
  earlier = files.parse()
  address = Address { cylinder: 3, side: 0, number: 2, size_code: 0 }
  expect earlier.bytes_at(track_of(3), address) == files.image[2048..2176]
  expect earlier.bytes_at(track_of(0), address) is none
  expect earlier.bytes_at(track_of(3), Address { ..address, number: each(0, 3, 6) }) is none
  expect earlier.bytes_at(track_of(3), Address { ..address, size_code: 1 }) is none
  expect earlier.bytes_at(track_of(35), Address { ..address, cylinder: 35 }) is none
}

test "an image of another size is refused" {
  map = map_writer.draw(whole().summary)
  size = each(0, 175 * 128 - 1, 175 * 128 + 1, 176 * 128)
  expect Earlier.parse(map, List.filled(size, u8(1))) fails :wrong_size
  expect Earlier.parse(
    "No sector header could be read in 181.6 revolutions.\n",
    [],
  ) fails :wrong_size
  expect Earlier.parse("", []) fails :bad_map
}

test "an image with a byte in a lost range is refused" {
  var files = whole()
  files.lose(16)
  files.image[each(2048, 2175)] = 1
  expect files.parse() fails :filled_loss
}

test "a guessed spacing is refused, but a bad image comes first" {
  var files = whole()
  files.summary.layout.is_spacing_clear = false
  for place in 5..175 { files.lose(place) }
  expect files.parse() fails :guessed_spacing
  files.image[640] = 1
  expect files.parse() fails :filled_loss
}

test "something must be left to read, even if the disk can't be checked either" {
  var files = whole()
  files.fill(0, 175, 0xe5)
  expect files.parse().refusal(5) == :finished
  files.lose(16)
  files.summary.passes[3] = 4
  expect files.parse().refusal(each(1, 4)) == :out_of_passes
  expect files.parse().refusal(5) == :few_witnesses
}

test "after a disk change, the tracks outside the layout are left to read" {
  var files = whole()
  files.summary.ending = :disk_changed
  expect files.parse().refusal(2) is none and files.parse().refusal(1) == :few_witnesses
}

test "after a limit, the look past the end is left to read, but only if nothing is lost" {
  var files = whole()
  files.summary.ending = :out_of_revolutions
  expect files.parse().refusal(2) is none and files.parse().refusal(1) == :finished
  files.summary.passes.fill(2)
  expect files.parse().refusal(2) == :few_witnesses
  files.lose(16)
  expect files.parse().refusal(2) == :out_of_passes
}

test "it takes four witnesses, on tracks with a pass left" {
  var files = whole()
  files.fill(0, 175, 0xe5)
  files.lose(16)
  for place in [0, 1, 50, 174] { files.image[place * 128 + each(0, 127)] = u8(place) }
  expect files.parse().refusal(2) is none
  files.summary.passes[10] = 2
  expect files.parse().refusal(2) == :few_witnesses
}
