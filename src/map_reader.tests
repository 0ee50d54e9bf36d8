import ./jobs { run_job }
import ./simulator/description { Damage, Description }
import ./simulator/drawn { DrawnDisk }
import ./simulator/samples { small, small_with }

fn expect_read_back(described: Description) {
  text = run_job(described, passes: 3).map()
  expect is_without_layout(text) == text.contains("No sector header")
  expect (read(text) is none) == is_without_layout(text)
}

test "the map of any disk is read back" (disk: DrawnDisk, swap_after_ms: u16?) {
  set_time_limit(120s)
  expect_read_back(Description {
    ..disk.description(),
    swap_after_ms: swap_after_ms.map(ms => u32(ms)),
  })
}

test "a map is read back whatever the clues to the spacing" {
  expect_read_back(drawn.each_remnant().description())
}

// The first pass loses sectors 2 and 4 of the odd cylinders, and a retry gets them.
test "a map is read back whenever the disk was changed" {
  damage = [2, 4].map(number => Damage {
    fault: :bad_data,
    cylinders: (0, 5),
    sectors: (u8(number), u8(number)),
    unless_moving: :outward,
  })

  for ms in 0..14_000 by 70 {
    expect_read_back(Description { ..small_with(damage), swap_after_ms: u32(ms) })
  }
}

const sample = """
  250 kbit/s, 35 double-spaced cylinders, 1 side, sectors 1-5 of 128 bytes
  Recovered 174 of 175 sectors in 68.8 revolutions.

  cylinders  side 0  passes
        0-2  .....        1
          3  .D.+.        5
       4-34  .....        1

  .  recovered on the first pass
  +  recovered on a retry
  D  data missing or with a bad checksum

  These bytes of the image were lost, and are zeros:
    2048-2175

  """

test "a map gives its layout, its totals, and how each sector and track fared" {
  var outcomes = List.filled(175, Outcome.recovered), passes = List<Size>.filled(35, 1)
  (outcomes[16], outcomes[18], passes[3]) = (:bad_data, :retried, 5)
  layout = Layout {
    rate: :k250,
    spacing: 2,
    is_spacing_clear: true,
    cylinders: 35,
    sides: 1,
    first_sector: 1,
    last_sector: 5,
    size_code: 0,
  }

  expect read(sample) == Summary { ending: :finished, layout, revolutions: 68.8, outcomes, passes }
}

test "a map that's been edited is refused" {
  (written, edited) = each(
    ("250", "251"),
    ("35 double", "43 double"),
    ("1 side", "2 sides"),
    ("1-5", "5-1"),
    ("128 bytes", "256 bytes"),
    ("174", "175"),
    ("68.8", "68.80"),
    ("68.8", "-68.8"),
    ("68.8", "922337203685477580.7"),
    ("4-34", "4-33"),
    ("4-34", "5-35"),
    (".D.+.", "D..+."),
    (".D.+.", ".x.+."),
    ("     5\n", "9223372036854775807\n"),
    ("2175\n", "2175"),
    ("2175\n", "2175\nCleaned on Monday\n"),
    ("\n", "\r\n"),
  )

  expect sample.contains(written) and read(sample.replace(written, edited)) is none
}

test "a map that's cut short is refused" {
  for size in 0..sample.size { expect read(sample[..size]) is none }
}

// Nothing else in a map vouches for its counts of revolutions and passes.
test "a map with any one byte changed is refused, unless that only changes a count" {
  written = read(sample) else panic("the sample is a map")
  for at in 0..sample.size {
    for other in "09-.?D \né".chars {
      summary = read("{sample[..at]}{other}{sample[at + 1..]}") else continue
      expect Summary { ..summary, revolutions: written.revolutions, passes: written.passes }
        == written
    }
  }
}

test "a map that's well drawn is refused if no job could end that way" {
  var summary = read(sample) else panic("the sample is a map")
  match each(0..8) {
    0 => summary.outcomes[16] = :unread
    1 => summary.outcomes[16] = :unchecked
    2 => summary.passes[3] = 1
    3 => summary.passes[7] = 0
    4 => summary.layout.is_spacing_clear = false
    5 => (summary.ending, summary.passes[3], summary.outcomes[18]) = (:disk_changed, 0, :recovered)
    6 => {
      summary.layout.last_sector = 3
      summary.outcomes.truncate(35 * 3)
      summary.passes.fill(2)
    }
    else => {
      summary.layout.cylinders = 34
      summary.outcomes.truncate(34 * 5)
      summary.passes.truncate(34)
    }
  }

  expect parse(draw(summary)) == summary and read(draw(summary)) is none
}

test "a warning about the sector numbers may be missing, but not false" {
  var summary = read(sample) else panic("the sample is a map")
  (slot, first_cylinder) = (each(0, 2, 4), each(0, 1))
  for cylinder in first_cylinder..35 { summary.outcomes[5 * cylinder + slot] = :no_header }
  expect read(draw(summary)) == summary
  summary.warns_of_numbers = true
  expect (read(draw(summary)) == summary) == (slot != 2 and first_cylinder == 0)
}

fn sample_adding(share: Str) -> Summary? {
  read(sample.replace("revolutions.\n", "revolutions.\nThis job added {share} revolutions.\n"))
}

test "a resumed job's share is read back, if it's within the totals" {
  expect sample_adding("1 sector in 12.3")?.latest == Share { sectors: 1, revolutions: 12.3 }
  expect sample_adding("0 sectors in 3.0")?.revolutions == 68.8
  expect sample_adding("170 sectors in 60.0") is not none
  expect sample_adding(each("1 sectors in 12.3", "171 sectors in 12.3", "2 sectors in 68.9"))
    is none
}

// The limit stopped its first passes before cylinder 30.
fn stopped_sample() -> Summary {
  var summary = read(sample) else panic("the sample is a map")
  summary.ending = :out_of_revolutions
  summary.outcomes[30 * 5..].fill(:unread)
  summary.passes[30..].fill(0)
  summary.first_unread = Track { position: 60, side: 0 }
  summary
}

test "the track where first passes stopped is read back, even from outside the layout" {
  var summary = stopped_sample()
  summary.first_unread = each(Track { position: 60, side: 0 }, Track { position: 58, side: 1 })
  expect read(draw(summary)) == summary
  expect read(draw(summary).replace("before cylinder ", "before cylinder 9")) is none
}

test "a map is refused if that track doesn't agree with its passes and its first line" {
  var summary = stopped_sample()
  match each(0..5) {
    0 => summary.first_unread = none
    1 => summary.first_unread = Track { position: 58, side: 0 }
    2 => summary.first_unread = Track { position: 60, side: 1 }
    3 => summary.ending = :finished
    else => summary.ending = :disk_changed
  }

  expect parse(draw(summary)) == summary and read(draw(summary)) is none
}
