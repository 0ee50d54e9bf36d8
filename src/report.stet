// The map of what was recovered and what was lost.
import unicode
import ./fields { Address }
import ./layout { Layout }
import ./mechanism { Track }
import ./rescue { Ending, Rescue }

// The line that a map begins with, if its job was cut short.
pub table notice(ending: Ending) -> Str {
  :finished           => ""
  :disk_changed       => "The disk was changed, which ended the job. It may have more than is shown here.\n"
  :out_of_revolutions => "The job reached its limit of revolutions.\n"
}

pub const spacing_warning =
  "Too few headers agree on that spacing, so no cylinder after 0 counts as recovered.\n"

pub const number_warning =
  "The sector numbers are a guess, so every sector may be out of place in the image.\n"

// What `?` means once a job has run out of revolutions, since no disk need have been changed.
const stopped_meaning = "a job ended before the track's first pass was done"

const losses_heading = "These bytes of the image were lost, and are zeros:\n"

pub table Outcome | symbol: Str | is_lost: Bool | meaning: Str {
  recovered       | "."         | false         | "recovered on the first pass"
  retried         | "+"         | false         | "recovered on a retry"
  bad_data        | "D"         | true          | "data missing or with a bad checksum"
  wrong_address   | "A"         | true          | "header gives another address"
  unchecked       | "S"         | true          | "address can't be checked, since the spacing is a guess"
  no_header       | "H"         | true          | "header missing or with a bad checksum"
  unread          | "?"         | true          | "the disk was changed before the track's first pass was done"
}

pub type Revolutions = Decimal(1)

// All that a map says about a disk whose layout was found.
pub data Summary {
  ending: Ending,
  layout: Layout,
  revolutions: Revolutions,        // of all the jobs
  latest: Share? = none,           // what the latest job added, if it went on from another
  outcomes: List<Outcome>,         // for each sector, in the order of the image
  passes: List<Size>,              // for each track, in the same order
  first_unread: Track? = none,     // where the first passes ran out of revolutions
  warns_of_numbers: Bool = false,  // Older versions never did.
}

pub spec fn Summary.is_complete(self) -> Bool {
  @outcomes.size == @layout.sector_count() and @passes.size == @layout.cylinders * @layout.sides
}

pub data Share { sectors: Int, revolutions: Revolutions }

// What each line of the legend tells a reader.
spec fn is_true_of(outcome: Outcome, job: Rescue, layout: Layout, address: Address) -> Bool {
  require address.cylinder < layout.cylinders, address.side < layout.sides

  track = layout.track_of(address)
  log = job.findings.on(track)
  has_had_pass = job.schedule.pass_count(track) > 0
  is_number_heard = any heard, _ in log.headers { heard.number == address.number }
  before = job.findings.earlier?.outcome_at(track, address)
  if before is some(:recovered | :retried) { return before == outcome }

  // The check could have taken this one, so nothing new was found wrong with it.
  if has_had_pass and log.skipped.has(address) and log.sector_at(address) is none {
    return outcome == (before else :no_header)
  }

  is_header_heard = log.headers.has(address) or before == :bad_data
  is_any_heard = is_number_heard or before is some(:bad_data | :wrong_address)
  is_untouched = job.schedule.pass_count(track) == job.findings.earlier_passes(track)
  match outcome {
    :recovered => not log.retried.has(address)
    :retried => log.retried.has(address)
    :bad_data => has_had_pass and is_header_heard and log.sector_at(address) is none
    :wrong_address => has_had_pass and is_any_heard and not is_header_heard
    :unchecked => not layout.is_spacing_clear and log.sector_at(address) is not none
    :no_header => has_had_pass and not is_any_heard
    :unread => not has_had_pass or (before == :unread and is_untouched)
  }
}

pub spec fn is_lost(job: Rescue, layout: Layout, address: Address) -> Bool {
  layout.has(address) and not job.findings.is_recovered(layout, address)
}

fn outcome_at(job: Rescue, layout: Layout, address: Address) -> Outcome {
  require address.cylinder < layout.cylinders, address.side < layout.sides
  claim is_true_of(result, job, layout, address)
  claim result.is_lost == not job.findings.is_recovered(layout, address)

  // No job says that a first pass wasn't done when it was, unless the earlier map already said so.
  claim if result is :unread {
    job.schedule.pass_count(layout.track_of(address)) == 0
      or job.findings.earlier?.outcome_at(layout.track_of(address), address) == :unread
  }

  track = layout.track_of(address)
  log = job.findings.on(track)
  before = job.findings.earlier?.outcome_at(track, address)
  if before is some(kept) and not kept.is_lost { return kept }
  if job.findings.recovered(layout, address) is not none {
    return if log.retried.has(address) { :retried } else { :recovered }
  }

  if log.sector_at(address) is not none { return :unchecked }
  passes = job.schedule.pass_count(track)
  if passes == 0 { return :unread }
  if log.skipped.has(address) { return before else :no_header }
  if log.headers.has(address) or before == :bad_data { return :bad_data }
  if log.headers.any((heard, _) => heard.number == address.number) or before == :wrong_address {
    return :wrong_address
  }

  if before == :unread and passes == job.findings.earlier_passes(track) {
    :unread
  } else {
    :no_header
  }
}

// One for each sector of the image, in its order.
fn all_outcomes(job: Rescue, layout: Layout) -> List<Outcome> {
  claim result.size == layout.sector_count()
  claim every address: Address {
    if layout.has(address) {
      result[layout.place_of(address)].is_lost == is_lost(job, layout, address)
    }
  }

  layout.addresses().map(address => outcome_at(job, layout, address))
}

pub fn is_all_recovered(job: Rescue) -> Bool {
  claim result
    == (job.layout is some(layout) and every address: Address { not is_lost(job, layout, address) })

  job.layout is some(layout) and not all_outcomes(job, layout).any(outcome => outcome.is_lost)
}

pub fn map(job: Rescue) -> Text {
  // It ends by listing every byte that was lost, and no others.
  claim if job.layout is some(layout) and not is_all_recovered(job) {
    result.ends_with(listing(lost_ranges(job, layout)))
  }

  claim result.starts_with(notice(job.ending))
  claim if job.layout is some(layout) and not layout.is_spacing_clear {
    result.contains(spacing_warning)
  }

  layout = job.layout else return map_without_layout(job.ending, revolutions_of(job))
  summarize(job, layout).map()
}

fn revolutions_of(job: Rescue) -> Revolutions {
  exact = F64(job.turning_time) / F64(mechanism.revolution_time)
  Revolutions.read(exact.to_fixed(1)) else panic("that's a number with one place")
}

fn summarize(job: Rescue, layout: Layout) -> Summary {
  var summary = Summary {
    ending: job.ending,
    layout,
    revolutions: revolutions_of(job),
    outcomes: all_outcomes(job, layout),
    passes: layout.tracks().map(track => job.schedule.pass_count(track)),
    first_unread: job.first_unread(),
  }

  summary.warns_of_numbers = summary.are_numbers_a_guess()
  if job.findings.earlier is some(earlier) {
    sectors = summary.recovered_count() - earlier.summary.recovered_count()
    summary.latest = Share { sectors, revolutions: summary.revolutions }
    summary.revolutions += earlier.summary.revolutions
  }

  summary
}

pub fn map_without_layout(ending: Ending, revolutions: Revolutions) -> Text {
  "{notice(ending)}No sector header could be read in {revolutions} revolutions.\n"
}

pub fn Summary.recovered_count(self) -> Size { @outcomes.count(outcome => not outcome.is_lost) }

// A first or last number that was never heard could as well belong at the other end of the range.
pub fn Summary.are_numbers_a_guess(self) -> Bool {
  slots = @layout.sectors_per_track()
  [0, slots - 1].any(
    slot => @outcomes.chunks(slots).all(track => track[slot] is :no_header | :unread)
  )
}

pub fn Summary.map(self) -> Text {
  var text = copy notice(@ending)
  text.add("{describe(@layout)}\n")
  if not @layout.is_spacing_clear { text.add(spacing_warning) }
  if @warns_of_numbers { text.add(number_warning) }

  recovered = @recovered_count()
  text.add("Recovered {recovered} of {@outcomes.size} sectors in {@revolutions} revolutions.\n")
  if @latest is some(share) {
    noun = if share.sectors == 1 { "sector" } else { "sectors" }
    text.add("This job added {share.sectors} {noun} in {share.revolutions} revolutions.\n")
  }

  text.add("\n{@grid()}\n{@legend()}")
  if @first_unread is some(track) { text.add("\n{unread_warning(track, @layout)}") }
  if recovered < @outcomes.size {
    text.add("\n{lost_bytes(ranges_of(@outcomes, fields.sector_size(@layout.size_code)))}")
  }

  text
}

fn describe(layout: Layout) -> Text {
  spacing = if layout.spacing == 1 { "single" } else { "double" }
  [
    "{layout.rate.kilobits} kbit/s",
    "{layout.cylinders} {spacing}-spaced cylinders",
    layout.sides.with_noun("side", "sides"),
    "sectors {layout.first_sector}-{layout.last_sector} of {fields.sector_size(layout.size_code)} bytes",
  ].join(", ")
}

// Has a symbol for each sector. Neighboring cylinders that fared alike share a row.
fn Summary.grid(self) -> Text {
  var heading: List<Text> = ["cylinders"]
  for side in 0..@layout.sides { heading.extend(["side {side}", "passes"]) }

  var track_cells = List<Text>()
  for index, outcomes in @outcomes.chunks(@layout.sectors_per_track()) {
    track_cells.extend([outcomes.map(outcome => outcome.symbol).join(""), "{@passes[index]}"])
  }

  cylinders = track_cells.chunks(2 * @layout.sides).map(cells => copy cells)
  var rows: List<List<Text>> = [heading], first = 0
  for alike in cylinders.chunks_by(cells => cells) {
    last = first + alike.size - 1
    rows.push([if first == last { "{first}" } else { "{first}-{last}" }] + alike[0])
    first = last + 1
  }

  unicode.format_table(rows, [:right, :left, :right, :left, :right])
}

fn Summary.legend(self) -> Text {
  Outcome.all
    .filter(outcome => @outcomes.has(outcome))
    .map(outcome => "{outcome.symbol}  {@meaning_of(outcome)}\n")
    .join("")
}

fn Summary.meaning_of(self, outcome: Outcome) -> Str {
  if outcome is :unread and @first_unread is not none { stopped_meaning } else { outcome.meaning }
}

fn unread_warning(first: Track, layout: Layout) -> Text {
  place = "cylinder {first.position / layout.spacing}, side {first.side}"
  "First passes stopped before {place}, so the disk may have more than is shown here.\n"
}

fn lost_bytes(ranges: [ByteRange]) -> Text {
  claim result == listing(ranges)

  var text = copy losses_heading
  for range in ranges { text.add("  {range.first}-{range.last}\n") }
  text
}

spec fn listing(ranges: [ByteRange]) -> [u8] {
  losses_heading.bytes + ranges.flat_map(range => "  {range.first}-{range.last}\n".bytes)
}

data ByteRange { first: Int, last: Int }

spec fn is_listed(ranges: [ByteRange], offset: Int) -> Bool {
  any range in ranges { range.first <= offset <= range.last }
}

// The bytes of the image that were lost. Neighboring sectors share a range.
fn lost_ranges(job: Rescue, layout: Layout) -> List<ByteRange> {
  claim every address: Address {
    if layout.has(address) {
      start = layout.place_of(address) * layout.sector_size()
      every offset in start..start + layout.sector_size() {
        is_listed(result, offset) == is_lost(job, layout, address)
      }
    }
  }

  claim every range in result {
    0 <= range.first <= range.last < layout.sector_count() * layout.sector_size()
  }

  ranges_of(all_outcomes(job, layout), fields.sector_size(layout.size_code))
}

fn ranges_of(outcomes: [Outcome], size: Size) -> List<ByteRange> {
  proved require size > 0
  claim every place, outcome in outcomes {
    every offset in place * size..(place + 1) * size {
      is_listed(result, offset) == outcome.is_lost
    }
  }

  claim every range in result { 0 <= range.first <= range.last < outcomes.size * size }

  var ranges = List<ByteRange>()
  for place, outcome in outcomes {
    // The ranges end before this sector, so it can be added without changing any earlier byte.
    invariant every range in ranges { 0 <= range.first <= range.last < place * size }

    // They're right for the sectors so far.
    invariant every done in 0..place {
      every offset in done * size..(done + 1) * size {
        is_listed(ranges, offset) == outcomes[done].is_lost
      }
    }

    if not outcome.is_lost { continue }
    (first, last) = (place * size, (place + 1) * size - 1)
    if edit ranges.last() is some(range) and range.last == first - 1 {
      range.last = last
    } else {
      ranges.push(ByteRange { first, last })
    }
  }

  ranges
}
