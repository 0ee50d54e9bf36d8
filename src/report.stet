// The map of what was recovered and what was lost.
import unicode
import ./fields { Address }
import ./layout { Layout }
import ./mechanism { Track }
import ./rescue { Rescue }

table Outcome   | symbol: Str | is_lost: Bool | meaning: Str {
  recovered     | "."         | false         | "recovered on the first pass"
  retried       | "+"         | false         | "recovered on a retry"
  bad_data      | "D"         | true          | "data missing or with a bad checksum"
  wrong_address | "A"         | true          | "header gives another address"
  no_header     | "H"         | true          | "header missing or with a bad checksum"
  unread        | "?"         | true          | "the disk was changed before the track's first pass was done"
}

fn outcome_at(job: Rescue, track: Track, address: Address) -> Outcome {
  log = job.findings.on(track)
  if log.sector_at(address) is not none {
    return if log.retried.has(address) { :retried } else { :recovered }
  }

  if job.schedule.passes_over(track) == 0 { return :unread }
  if log.headers.has(address) { return :bad_data }
  if log.headers.any((heard, _) => heard.number == address.number) { return :wrong_address }
  :no_header
}

fn outcomes_on(job: Rescue, layout: Layout, track: Track) -> List<Outcome> {
  layout.addresses_on(track).map(address => outcome_at(job, track, address))
}

// One for each sector of the image, in its order.
fn all_outcomes(job: Rescue, layout: Layout) -> List<Outcome> {
  layout.tracks().flat_map(track => outcomes_on(job, layout, track))
}

pub fn is_all_recovered(job: Rescue) -> Bool {
  job.layout is some(layout) and not all_outcomes(job, layout).any(outcome => outcome.is_lost)
}

pub fn map(job: Rescue) -> Text {
  var text = ""
  if job.was_disk_changed {
    text.add("The disk was changed, which ended the job. It may have more than is shown here.\n")
  }

  revolutions = (F64(job.turning_time) / F64(mechanism.revolution_time)).to_fixed(1)
  layout =
    job.layout else return "{text}No sector header could be read in {revolutions} revolutions.\n"

  text.add("{describe(layout)}\n")
  if not layout.is_spacing_confirmed(job.findings) {
    text.add("Too few headers agree on that spacing, so cylinders after 0 may be misplaced.\n")
  }

  outcomes = all_outcomes(job, layout)
  recovered = outcomes.count(outcome => not outcome.is_lost)
  text.add("Recovered {recovered} of {outcomes.size} sectors in {revolutions} revolutions.\n")
  text.add("\n{grid(job, layout)}\n{legend(outcomes)}")
  if recovered < outcomes.size { text.add("\n{lost_bytes(outcomes, layout)}") }
  text
}

fn describe(layout: Layout) -> Text {
  spacing = if layout.spacing == 1 { "single" } else { "double" }
  [
    "{layout.rate.kilobits} kbit/s",
    "{layout.cylinders} {spacing}-spaced cylinders",
    layout.sides.with_noun("side", "sides"),
    "sectors {layout.first_sector}-{layout.last_sector} of {fields.sector_size(layout.size_code)} bytes",
  ].join(", ")
}

// Has a symbol for each sector. Neighboring cylinders that fared alike share a row.
fn grid(job: Rescue, layout: Layout) -> Text {
  var heading: List<Text> = ["cylinders"]
  for side in 0..layout.sides { heading.extend(["side {side}", "passes"]) }

  cylinders = layout.tracks().chunks(layout.sides).map(tracks => tracks.flat_map(track => [
    outcomes_on(job, layout, track).map(outcome => outcome.symbol).join(""),
    "{job.schedule.passes_over(track)}",
  ]))

  var rows: List<List<Text>> = [heading], first = 0
  for alike in cylinders.chunks_by(cells => cells) {
    last = first + alike.size - 1
    rows.push([if first == last { "{first}" } else { "{first}-{last}" }] + alike[0])
    first = last + 1
  }

  unicode.format_table(rows, [:right, :left, :right, :left, :right])
}

fn legend(outcomes: [Outcome]) -> Text {
  Outcome.all
    .filter(outcome => outcomes.has(outcome))
    .map(outcome => "{outcome.symbol}  {outcome.meaning}\n")
    .join("")
}

fn lost_bytes(outcomes: [Outcome], layout: Layout) -> Text {
  var text = "These bytes of the image were lost, and are zeros:\n", start = 0
  for run in outcomes.chunks_by(outcome => outcome.is_lost) {
    end = start + run.size * fields.sector_size(layout.size_code)
    if run[0].is_lost { text.add("  {start}-{end - 1}\n") }
    start = end
  }

  text
}
