import ./earlier { whole }
import ./jobs { Run, earlier_of, run_job }
import ./mechanism { Direction, Track, revolution_time }
import ./rescue { RevolutionLimit }
import ./simulator/description { Damage, Description }
import ./simulator/drawn { DrawnDisk, Scratches }
import ./simulator/machine { Visit }
import ./simulator/samples {
  contents_of, contents_without, fault_at, small, small_with, two_bad_sectors,
}
import ./summary { Summary }

// Rescues that are refused.

test "an image of another size is refused" {
  map = map_writer.draw(whole().summary)
  size = each(0, 175 * 128 - 1, 175 * 128 + 1, 176 * 128)
  expect parse(map, List.filled(size, u8(1))) fails :wrong_size
  expect parse("No sector header could be read in 181.6 revolutions.\n", []) fails :wrong_size
  expect parse("", []) fails :bad_map
}

test "an image with a byte in a lost range is refused" {
  var files = whole()
  files.lose(16)
  files.image[each(2048, 2175)] = 1
  expect files.parse() fails :filled_loss
}

test "a guessed spacing is refused, but a bad image comes first" {
  var files = whole()
  files.summary.layout.is_spacing_clear = false
  for place in 5..175 { files.lose(place) }
  expect files.parse() fails :guessed_spacing
  files.image[640] = 1
  expect files.parse() fails :filled_loss
}

test "something must be left to read, even if the disk can't be checked either" {
  var files = whole()
  files.fill(0, 175, 0xe5)
  expect refusal(files.parse(), 5) == :finished
  files.lose(16)
  files.summary.passes[3] = 4
  expect refusal(files.parse(), each(1, 4)) == :out_of_passes
  expect refusal(files.parse(), 5) == :few_witnesses
}

test "after a disk change, the tracks outside the layout are left to read" {
  var files = whole()
  files.summary.ending = :disk_changed
  expect refusal(files.parse(), 2) is none and refusal(files.parse(), 1) == :few_witnesses
}

test "after a limit, the look past the end is left to read, but only if nothing is lost" {
  var files = whole()
  files.summary.ending = :out_of_revolutions
  expect refusal(files.parse(), 2) is none and refusal(files.parse(), 1) == :finished
  files.summary.passes.fill(2)
  expect refusal(files.parse(), 2) == :few_witnesses
  files.lose(16)
  expect refusal(files.parse(), 2) == :out_of_passes
}

test "it takes four witnesses, on tracks with a pass left" {
  var files = whole()
  files.fill(0, 175, 0xe5)
  files.lose(16)
  for place in [0, 1, 50, 174] { files.image[place * 128 + each(0, 127)] = u8(place) }
  expect refusal(files.parse(), 2) is none
  files.summary.passes[10] = 2
  expect refusal(files.parse(), 2) == :few_witnesses
}

// Jobs that go on from an earlier rescue, judged by the simulated drive's own record.

fn Run.summary(self) -> Summary {
  map_reader.read(@map()) else panic("a resumed job's map can be resumed")
}

test "after one pass for the check, only the tracks with losses are read, and one past the end" {
  done = run_job(
    small_with([fault_at(:bad_data, 3, 2)]),
    passes: 4,
    earlier: earlier_of(two_bad_sectors),
  )
  expect done.cylinders()[0] == 34 and done.cylinders()[1..].sorted() == [3, 3, 3, 6, 35]
  expect done.image() == contents_without(small, [16])
}

test "a disk of each rate is resumed at that rate" {
  rate = each(250, 300, 500, 1000)
  done = run_job(Description { ..small, rate }, earlier: earlier_of(Description {
    ..two_bad_sectors,
    rate,
  }))

  expect done.visits().size == 4 and done.image() == contents_of(small)
}

test "wherever a healthy disk was changed, one pass on each track gets all of it" {
  var resumed = 0
  for ms in 1400..4400 by 20 {
    earlier = earlier_of(Description { ..small, swap_after_ms: u32(ms) })
    if refusal(earlier, 1) is not none { continue }
    done = run_job(small, passes: 1, earlier: earlier)
    expect done.image() == contents_of(small) and not done.summary().outcomes.has(:retried)
    resumed += 1
  }

  expect resumed > 10
}

test "after a disk change, the unread tracks come first, and may extend the layout" {
  long = Description { ..two_bad_sectors, cylinders: 40, sides: 2 }
  no_side_1 = Damage { fault: :erased, side: 1 }
  earlier =
    earlier_of(Description { ..long, damage: long.damage + [no_side_1], swap_after_ms: 4000 })
  done = run_job(Description { ..long, damage: [] }, earlier: earlier)
  unread =
    mechanism.all_tracks.filter(track => track.position % 2 == 0 and earlier.pass_count(track) == 0)
  expect earlier.layout().cylinders == 35 and earlier.layout().sides == 1
  expect done.visits()[1..=unread.size].map(visit => visit.track) == unread
  expect done.cylinders()[1 + unread.size..].sorted() == [3, 6, 40, 40]
  expect done.image() == contents_of(long)
}

test "without a disk change, a side outside the earlier layout is left alone" {
  done = run_job(Description { ..small, sides: 2 }, earlier: earlier_of(two_bad_sectors))
  expect done.visits().size == 4 and done.image() == contents_of(small)
}

test "a look that shows more of the disk is followed by retries, and by a look past the new end" {
  long = Description { ..small, cylinders: 41 }
  done = run_job(long, earlier: earlier_of(two_bad_sectors))
  expect done.cylinders()[3..] == [35, 36, 37, 38, 39, 40, 41] and done.image() == contents_of(long)
  expect done.summary().passes[35..].all(passes => passes == 2)
}

// The check reads side 0, so only the earlier map says that side 1 is worth more than a glance.
test "a side that the earlier job found gets whole passes" {
  damage = Damage { fault: :erased, side: 1, sectors: (1, 4) }
  described = Description { ..small_with([damage]), sides: 2 }
  done = run_job(described, passes: 2, earlier: earlier_of(Description {
    ..described,
    swap_after_ms: 2500,
  }))

  for visit in done.visits()[..40] { expect visit.until - visit.from >= revolution_time * 4 / 5 }
}

// A track's part of a map.
data Row { track: Track, symbols: Text, passes: Int }

fn rows_of(summary: Summary) -> List<Row> {
  symbols = summary.outcomes.map(outcome => outcome.symbol).join("")
  (tracks, sectors) = (summary.layout.tracks(), summary.layout.sectors_per_track())
  List.filled_by(tracks.size, index => Row {
    track: tracks[index],
    symbols: symbols[index * sectors..(index + 1) * sectors],
    passes: summary.passes[index],
  })
}

fn Row.losses(self) -> Int { @symbols.bytes.count(symbol => symbol is not ('.' | '+')) }

// A plain model of the check, for a disk whose faults always show and whose sectors all have
// labels. Returns how many of the visits are the check's, or none if it ends short.
fn expect_check(described: Description, before: Summary, visits: [Visit], pass_limit: Int) -> Int? {
  rows = rows_of(before).filter(row => row.passes < pass_limit and row.losses() < row.symbols.size)
  var matches = 0
  for index, row in rows.reversed().sorted_by(row => (row.losses(), row.passes)).first_items(8) {
    expect visits[index].track == row.track
    for offset, symbol in row.symbols.bytes {
      address = before.layout.addresses_on(row.track)[offset]
      is_readable = described.damage.all(damage => {
        not damage.covers(address) or damage.unless_moving == visits[index].arrived
      })

      matches += Int(symbol is '.' | '+' and is_readable)
    }

    if matches >= 4 { return index + 1 }
  }

  expect visits.size == min(rows.size, 8)
  none
}

// Returns none if the first job left nothing that can be resumed.
fn resumable(
  described: Description,
  first_passes: PassLimit,
  pass_limit: PassLimit,
  revolutions: RevolutionLimit?,
) -> Earlier? {
  first = run_job(described, first_passes, revolutions)
  if first.rescue().layout?.is_spacing_clear != true { return none }
  earlier = first.saved()
  if refusal(earlier, pass_limit) is none { earlier } else { none }
}

test "a disk of any format, cleaned and resumed, gives what a plain model of one job does" (
  disk: DrawnDisk,
  dirt: Scratches,
  swap_after_ms: u16?,
  has_retries: Bool,
  revolutions: u8?,
) {
  set_time_limit(120s)
  described = disk.description()
  first = Description {
    ..described,
    damage: described.damage + DrawnDisk { ..disk, scratches: dirt }.description().damage,
    swap_after_ms: swap_after_ms.map(ms => 2000 + u32(ms)),
  }

  allowed: RevolutionLimit? = revolutions.map(drawn_limit => 10 + Int(drawn_limit))
  earlier = resumable(first, if has_retries { 2 } else { 1 }, 5, allowed) else return
  done = run_job(described, earlier: earlier)
  before = earlier.summary
  check_passes = expect_check(described, before, done.visits(), 5)
  expect (done.job is none) == (check_passes is none)
  after_check = check_passes else return
  after = done.summary()

  symbols = drawn.expected_symbols(described)
  lost = List.filled_by(symbols.size, place => place).filter(place => symbols[place] != '.')
  expect done.image() == contents_without(described, lost)
  expect rows_of(after).map(row => row.symbols).join("").replace("+", ".") == symbols
  for row in rows_of(after) {
    visits = done.visits().count(visit => visit.track == row.track)
    expect row.passes == earlier.pass_count(row.track) + visits
    expect row.losses() == 0 or row.passes == 5
  }

  // After the check, no finished track is read, and no unread one comes after a retry.
  finished =
    rows_of(before).filter(row => row.passes > 0 and row.losses() == 0).map(row => row.track)
  var has_retried = false
  for index in after_check..done.visits().size {
    track = done.visits()[index].track
    is_unread =
      earlier.pass_count(track) == 0 and done.visits()[..index].all(visit => visit.track != track)
    expect not finished.has(track) and not (is_unread and has_retried)
    has_retried = not is_unread
  }
}

// One unbroken job shows the direction of each track's first pass, and its later ones alternate.
fn expect_directions_of_one_job(described: Description, earlier: Earlier) {
  unbroken = run_job(described, passes: 1)
  first_approaches = Map.of(unbroken.visits(), visit => (visit.track, visit.arrived))
  visits = run_job(described, earlier: earlier).visits()
  after_check = expect_check(described, earlier.summary, visits, 5) else return
  for index in after_check..visits.size {
    Visit { track, arrived, .. } = visits[index]
    if visits[..index].any(visit => visit.track == track) { continue }
    expect (arrived == first_approaches[track]) == (earlier.pass_count(track) % 2 == 0)
  }
}

test "a resumed job first comes to each track as one unbroken job would for that pass" (
  disk: DrawnDisk,
  swap_after_ms: u16?,
  passes: u8,
  revolutions: u8?,
) {
  set_time_limit(120s)
  described = disk.description()
  first = Description { ..described, swap_after_ms: swap_after_ms.map(ms => 2000 + u32(ms)) }
  allowed: RevolutionLimit? = revolutions.map(drawn_limit => 10 + Int(drawn_limit))
  earlier = resumable(first, 1 + passes % 4, 5, allowed) else return
  expect_directions_of_one_job(described, earlier)
}

// The clues decide the order of a first job's passes, and no map records that.
test "a resumed job keeps one unbroken job's directions, whatever the clues to the spacing" {
  set_time_limit(120s)
  remnant = drawn.each_remnant().description()
  scratch = Damage { fault: :bad_data, cylinders: (0, 9), sectors: (2, 2) }
  described = Description { ..remnant, cylinders: 35, damage: remnant.damage + [scratch] }
  expect_directions_of_one_job(described, earlier_of(described))
}

// One job of several on the same disk, which may be in any state each time.
data Attempt {
  scratches: Scratches,
  percent: description.Percent,
  passes: u8,
  revolutions: u8?,
  swap_after_ms: u16?,
  seed: u64,
}

type Attempts = List<Attempt> where it.size <= 5

test "however many jobs there are and however they end, a recovered sector is right and stays" (
  attempts: Attempts,
  sides: description.Sides,
) {
  set_time_limit(120s)
  healthy = Description { ..small, sides }
  disk = DrawnDisk {
    rate: 250,
    sector_size: 128,
    spare_slots: 22,
    first_sector: 1,
    spacing: 2,
    is_long: false,
    sides,
    interleave: 1,
    skew: 0,
    scratches: [],
  }

  var earlier = earlier_of(Description { ..two_bad_sectors, sides, swap_after_ms: 2500 })
  for attempt in attempts {
    damage = DrawnDisk { ..disk, scratches: attempt.scratches }.description().damage
    described = Description {
      ..healthy,
      damage: damage.map(one => Damage { ..one, percent: attempt.percent }),
      swap_after_ms: attempt.swap_after_ms.map(ms => 1000 + u32(ms) % 16_000),
      seed: attempt.seed,
    }

    pass_limit = 1 + attempt.passes % 5
    if refusal(earlier, pass_limit) is not none { continue }
    allowed: RevolutionLimit? = attempt.revolutions.map(drawn_limit => 1 + Int(drawn_limit))
    done = run_job(described, pass_limit, allowed, earlier)
    if done.job is none { continue }
    later = done.saved()
    for place, address in later.layout().addresses() {
      track = later.layout().track_of(address)
      label = "Ann, cylinder {address.cylinder}, side {address.side}, sector {address.number} "
      expect later.summary.outcomes[place].is_lost
        or later.image.value[place * 128..].starts_with(label)
      if earlier.bytes_at(track, address) is some(bytes) {
        expect later.bytes_at(track, address) == bytes
        expect later.outcome_at(track, address) == earlier.outcome_at(track, address)
      }
    }

    earlier = later
  }
}
