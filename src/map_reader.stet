// Reads a map back. The parsing is loose, since the result is drawn again and has to give the very
// same text.
import ./check { witnesses_needed }
import ./fields
import ./inference
import ./layout { Layout }
import ./map_writer { draw, notice }
import ./mechanism { Position, Rate, Side, Spacing, Track }
import ./summary { Ending, Outcome, Revolutions, Share, Summary }

// Returns none unless this program could have written the text, as the map of an image.
pub fn read(text: Str) -> Summary? {
  claim if result is some(summary) { draw(summary) == text and summary.is_complete() }

  summary = try parse(text)
  if is_possible(summary) and draw(summary) == text { summary } else { none }
}

// Whether this is the map of a job that found no layout, and so saved no image.
pub fn is_without_layout(text: Str) -> Bool {
  revolutions = revolutions_in(text) else return false
  text == map_writer.draw_without_layout(ending_of(text), revolutions)
}

fn ending_of(text: Str) -> Ending {
  Ending.all.first_where(ending => ending != :finished and text.starts_with(notice(ending)))
    else :finished
}

fn parse(text: Str) -> Summary? {
  ending = ending_of(text)
  [totals, grid, ..] = text.trim_prefix(notice(ending)).split_text("\n\n") else return none
  lines = totals.lines()
  layout = try parse_layout(try lines.first(), not text.contains(map_writer.spacing_warning))
  (outcomes, passes) = try parse_grid(grid, layout)
  recovered = try lines.first_where(line => line.starts_with(map_writer.totals_opening))
  Summary {
    ending,
    layout,
    revolutions: try revolutions_in(recovered),
    latest: parse_share(try lines.last()),
    outcomes,
    passes,
    first_unread: parse_first_unread(text, layout),
    warns_of_numbers: text.contains(map_writer.number_warning),
  }
}

// Reads "First passes stopped before cylinder 21, side 0, so ...".
fn parse_first_unread(text: Str, layout: Layout) -> Track? {
  rest = try text.cut_text(map_writer.unread_opening).1
  [cylinder, side, ..] = rest.split(',').list() else return none
  Track {
    position: try Position.of(Int(try count_in(cylinder)) * layout.spacing),
    side: try Side.of(Int(try count_in(side.trim_prefix(map_writer.side_opening)))),
  }
}

fn parse_share(line: Str) -> Share? {
  (sectors, _) = (try line.strip_prefix(map_writer.share_opening)).cut(' ')
  Share { sectors: try count_in(sectors), revolutions: try revolutions_in(line) }
}

// Counts are kept to a u32, which no job can outgrow, so that another job's can be added to them.
fn count_in(word: Str) -> u32? { u32.of(try word.parse_digits(10)) }

// Reads the number in "... in 12.3 revolutions."
fn revolutions_in(line: Str) -> Revolutions? {
  [.., number, _] = line.words().list() else return none
  _ = try count_in(number.cut('.').0)
  Revolutions.read(number)
}

// Reads "3-7", or "3" as 3 to 3.
fn range_in(word: Str) -> (u8, u8)? {
  (first, last) = word.cut('-')
  (try u8.of(try count_in(first)), try u8.of(try count_in(last else first)))
}

// Reads "250 kbit/s, 35 double-spaced cylinders, 1 side, sectors 1-5 of 128 bytes".
fn parse_layout(line: Str, is_spacing_clear: Bool) -> Layout? {
  [kilobits, _, length, spaced, _, side_count, _, _, numbers, _, size, _] =
    line.words().list() else return none
  spacing: Spacing = if spaced == map_writer.spacing_name(2) { 2 } else { 1 }
  (cylinders, sides) = (Int(try count_in(length)), Int(try count_in(side_count)))
  (first_sector, last_sector) = try range_in(numbers)
  fits = 1 <= cylinders <= mechanism.position_count / spacing and 1 <= sides <= 2
  if not fits or first_sector > last_sector { return none }

  Layout {
    rate: try Rate.all.first_where(rate => "{rate.kilobits}" == kilobits),
    spacing,
    is_spacing_clear,
    cylinders,
    sides,
    first_sector,
    last_sector,
    size_code: try fields.size_codes.first_where(code => "{fields.sector_size(code)}" == size),
  }
}

// Returns each sector's outcome and each track's passes.
fn parse_grid(grid: Str, layout: Layout) -> (List<Outcome>, List<Size>)? {
  claim if result is some((outcomes, passes)) {
    outcomes.size == layout.sector_count() and passes.size == layout.cylinders * layout.sides
  }

  var outcomes = List<Outcome>(), passes = List<Size>()
  for row in (try grid.cut('\n').1).lines() {
    cells = row.words().list()
    if cells.size != 1 + 2 * layout.sides { return none }
    (first, last) = try range_in(cells[0])
    if passes.size != Int(first) * layout.sides { return none }

    for _ in first..=last {
      for track in cells[1..].chunks(2) {
        for symbol in track[0].bytes {
          outcomes.push(try Outcome.all.first_where(outcome => outcome.symbol[0] == symbol))
        }

        passes.push(Int(try count_in(track[1])))
      }
    }
  }

  tracks = layout.cylinders * layout.sides
  is_whole = passes.size == tracks and outcomes.size == tracks * layout.sectors_per_track()
  if is_whole { (outcomes, passes) } else { none }
}

fn is_possible(summary: Summary) -> Bool {
  layout = summary.layout
  if not inference.could_infer(layout) { return false }
  if not can_leave_unread(summary) { return false }
  if summary.warns_of_numbers and not summary.are_numbers_a_guess() { return false }
  if summary.latest is some(share) {
    has_witnesses = summary.recovered_count() - share.sectors >= witnesses_needed
    if not layout.is_spacing_clear or not has_witnesses or share.revolutions > summary.revolutions {
      return false
    }
  }

  for index, outcomes in summary.outcomes.chunks(layout.sectors_per_track()) {
    is_checkable = layout.is_spacing_clear or index < layout.sides
    passes = summary.passes[index]
    if not outcomes.all(outcome => can_show(summary, outcome, passes, is_checkable)) {
      return false
    }
  }

  true
}

// Whether the way that the job ended accounts for the tracks that have had no pass.
fn can_leave_unread(summary: Summary) -> Bool {
  first =
    summary.first_unread else return summary.ending is :disk_changed or not summary.passes.has(0)
  if summary.ending is not :out_of_revolutions { return false }
  for index, track in summary.layout.tracks() {
    is_unread = summary.passes[index] == 0
    if track.index() <= first.index() and is_unread != (track == first) { return false }
  }

  true
}

// Whether a track can have this symbol. A pass that a disk change cut short isn't among its passes.
fn can_show(summary: Summary, outcome: Outcome, passes: Size, is_checkable: Bool) -> Bool {
  is_resumed = summary.latest is not none
  match outcome {
    :recovered => is_checkable
    :retried => is_checkable
      and passes >= if summary.ending is :disk_changed or is_resumed { 1 } else { 2 }
    :unchecked => not is_checkable
    :bad_data | :wrong_address | :no_header => passes > 0
    :unread => passes == 0 or is_resumed  // An older version's check may have used its pass.
  }
}
