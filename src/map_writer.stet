// Draws a map as text. All of its wording is here, and map_reader.stet uses what's public.
import unicode
import ./fields
import ./layout { Layout }
import ./mechanism { Spacing, Track }
import ./summary { Ending, Outcome, Revolutions, Summary }

// The line that a map begins with, if its job was cut short.
pub table notice(ending: Ending) -> Str {
  :finished           => ""
  :disk_changed       => "The disk was changed, which ended the job. It may have more than is shown here.\n"
  :out_of_revolutions => "The job reached its limit of revolutions.\n"
}

pub const spacing_warning =
  "Too few headers agree on that spacing, so no cylinder after 0 counts as recovered.\n"

pub const number_warning =
  "The sector numbers are a guess, so every sector may be out of place in the image.\n"

pub const totals_opening = "Recovered "
pub const share_opening = "This job added "
pub const unread_opening = "First passes stopped before cylinder "
pub const side_opening = " side "

const losses_heading = "These bytes of the image were lost, and are zeros:\n"

pub table spacing_name(spacing: Spacing) -> Str {
  1 => "single-spaced"
  2 => "double-spaced"
}

// If the first passes ran out of revolutions, no disk need have been changed.
table meaning(outcome: Outcome, has_first_unread: Bool) -> Str {
  :recovered     | _     => "recovered on the first pass"
  :retried       | _     => "recovered on a retry"
  :bad_data      | _     => "data missing or with a bad checksum"
  :wrong_address | _     => "header gives another address"
  :unchecked     | _     => "address can't be checked, since the spacing is a guess"
  :no_header     | _     => "header missing or with a bad checksum"
  :unread        | false => "the disk was changed before the track's first pass was done"
  :unread        | true  => "a job ended before the track's first pass was done"
}

pub fn draw_without_layout(ending: Ending, revolutions: Revolutions) -> Text {
  "{notice(ending)}No sector header could be read in {revolutions} revolutions.\n"
}

pub fn draw(summary: Summary) -> Text {
  var text = copy notice(summary.ending)
  text.add("{describe(summary.layout)}\n")
  if not summary.layout.is_spacing_clear { text.add(spacing_warning) }
  if summary.warns_of_numbers { text.add(number_warning) }

  (recovered, total) = (summary.recovered_count(), summary.outcomes.size)
  text.add("{totals_opening}{recovered} of {total} sectors in {summary.revolutions} revolutions.\n")
  if summary.latest is some(share) {
    noun = if share.sectors == 1 { "sector" } else { "sectors" }
    text.add("{share_opening}{share.sectors} {noun} in {share.revolutions} revolutions.\n")
  }

  text.add("\n{grid(summary)}\n{legend(summary)}")
  if summary.first_unread is some(track) { text.add("\n{unread_warning(track, summary.layout)}") }
  if recovered < total {
    ranges = ranges_of(summary.outcomes, fields.sector_size(summary.layout.size_code))
    text.add("\n{lost_bytes(ranges)}")
  }

  text
}

fn describe(layout: Layout) -> Text {
  [
    "{layout.rate.kilobits} kbit/s",
    "{layout.cylinders} {spacing_name(layout.spacing)} cylinders",
    layout.sides.with_noun("side", "sides"),
    "sectors {layout.first_sector}-{layout.last_sector} of {fields.sector_size(layout.size_code)} bytes",
  ].join(", ")
}

// Has a symbol for each sector. Neighboring cylinders that fared alike share a row.
fn grid(summary: Summary) -> Text {
  var heading: List<Text> = ["cylinders"]
  for side in 0..summary.layout.sides { heading.extend(["side {side}", "passes"]) }

  var track_cells = List<Text>()
  for index, outcomes in summary.outcomes.chunks(summary.layout.sectors_per_track()) {
    track_cells.extend([
      outcomes.map(outcome => outcome.symbol).join(""),
      "{summary.passes[index]}",
    ])
  }

  cylinders = track_cells.chunks(2 * summary.layout.sides).map(cells => copy cells)
  var rows: List<List<Text>> = [heading], first = 0
  for alike in cylinders.chunks_by(cells => cells) {
    last = first + alike.size - 1
    rows.push([if first == last { "{first}" } else { "{first}-{last}" }] + alike[0])
    first = last + 1
  }

  unicode.format_table(rows, [:right, :left, :right, :left, :right])
}

fn legend(summary: Summary) -> Text {
  Outcome.all
    .filter(outcome => summary.outcomes.has(outcome))
    .map(outcome => "{outcome.symbol}  {meaning(outcome, summary.first_unread is not none)}\n")
    .join("")
}

fn unread_warning(first: Track, layout: Layout) -> Text {
  place = "{first.position / layout.spacing},{side_opening}{first.side}"
  "{unread_opening}{place}, so the disk may have more than is shown here.\n"
}

fn lost_bytes(ranges: [ByteRange]) -> Text {
  claim result == listing(ranges)

  var text = copy losses_heading
  for range in ranges { text.add("  {range.first}-{range.last}\n") }
  text
}

pub spec fn listing(ranges: [ByteRange]) -> [u8] {
  losses_heading.bytes + ranges.flat_map(range => "  {range.first}-{range.last}\n".bytes)
}

pub data ByteRange { first: Int, last: Int }

pub spec fn is_listed(ranges: [ByteRange], offset: Int) -> Bool {
  any range in ranges { range.first <= offset <= range.last }
}

// The bytes of the image that were lost. Neighboring sectors share a range.
pub fn ranges_of(outcomes: [Outcome], size: Size) -> List<ByteRange> {
  proved require size > 0
  claim every place, outcome in outcomes {
    every offset in place * size..(place + 1) * size {
      is_listed(result, offset) == outcome.is_lost
    }
  }

  claim every range in result { 0 <= range.first <= range.last < outcomes.size * size }

  var ranges = List<ByteRange>()
  for place, outcome in outcomes {
    // The ranges end before this sector, so it can be added without changing any earlier byte.
    invariant every range in ranges { 0 <= range.first <= range.last < place * size }

    // They're right for the sectors so far.
    invariant every done in 0..place {
      every offset in done * size..(done + 1) * size {
        is_listed(ranges, offset) == outcomes[done].is_lost
      }
    }

    if not outcome.is_lost { continue }
    (first, last) = (place * size, (place + 1) * size - 1)
    if edit ranges.last() is some(range) and range.last == first - 1 {
      range.last = last
    } else {
      ranges.push(ByteRange { first, last })
    }
  }

  ranges
}
