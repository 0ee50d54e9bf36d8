// Decides each sector's fate, and sums a job up for its map.
import ./fields { Address }
import ./layout { Layout }
import ./map_writer { ByteRange, is_listed }
import ./mechanism
import ./rescue { Rescue }
import ./summary { Outcome, Revolutions, Share, Summary }

// What each line of the legend tells a reader.
spec fn is_true_of(outcome: Outcome, job: Rescue, layout: Layout, address: Address) -> Bool {
  require address.cylinder < layout.cylinders, address.side < layout.sides

  track = layout.track_of(address)
  log = job.findings.on(track)
  has_had_pass = job.schedule.pass_count(track) > 0
  is_number_heard = any heard, _ in log.headers { heard.number == address.number }
  before = job.findings.earlier?.outcome_at(track, address)
  if before is some(:recovered | :retried) { return before == outcome }

  // The check could have taken this one, so nothing new was found wrong with it.
  if has_had_pass and log.skipped.has(address) and log.sector_at(address) is none {
    return outcome == (before else :no_header)
  }

  is_header_heard = log.headers.has(address) or before == :bad_data
  is_any_heard = is_number_heard or before is some(:bad_data | :wrong_address)
  is_untouched = job.schedule.pass_count(track) == job.findings.earlier_passes(track)
  match outcome {
    :recovered => not log.retried.has(address)
    :retried => log.retried.has(address)
    :bad_data => has_had_pass and is_header_heard and log.sector_at(address) is none
    :wrong_address => has_had_pass and is_any_heard and not is_header_heard
    :unchecked => not layout.is_spacing_clear and log.sector_at(address) is not none
    :no_header => has_had_pass and not is_any_heard
    :unread => not has_had_pass or (before == :unread and is_untouched)
  }
}

pub spec fn is_lost(job: Rescue, layout: Layout, address: Address) -> Bool {
  layout.has(address) and not job.findings.is_recovered(layout, address)
}

fn outcome_at(job: Rescue, layout: Layout, address: Address) -> Outcome {
  require address.cylinder < layout.cylinders, address.side < layout.sides
  claim is_true_of(result, job, layout, address)
  claim result.is_lost == not job.findings.is_recovered(layout, address)

  // No job says that a first pass wasn't done when it was, unless the earlier map already said so.
  claim if result is :unread {
    job.schedule.pass_count(layout.track_of(address)) == 0
      or job.findings.earlier?.outcome_at(layout.track_of(address), address) == :unread
  }

  track = layout.track_of(address)
  log = job.findings.on(track)
  before = job.findings.earlier?.outcome_at(track, address)
  if before is some(kept) and not kept.is_lost { return kept }
  if job.findings.recovered(layout, address) is not none {
    return if log.retried.has(address) { :retried } else { :recovered }
  }

  if log.sector_at(address) is not none { return :unchecked }
  passes = job.schedule.pass_count(track)
  if passes == 0 { return :unread }
  if log.skipped.has(address) { return before else :no_header }
  if log.headers.has(address) or before == :bad_data { return :bad_data }
  if log.headers.any((heard, _) => heard.number == address.number) or before == :wrong_address {
    return :wrong_address
  }

  if before == :unread and passes == job.findings.earlier_passes(track) {
    :unread
  } else {
    :no_header
  }
}

// One for each sector of the image, in its order.
fn all_outcomes(job: Rescue, layout: Layout) -> List<Outcome> {
  claim result.size == layout.sector_count()
  claim every address: Address {
    if layout.has(address) {
      result[layout.place_of(address)].is_lost == is_lost(job, layout, address)
    }
  }

  layout.addresses().map(address => outcome_at(job, layout, address))
}

pub fn is_all_recovered(job: Rescue) -> Bool {
  claim result
    == (job.layout is some(layout) and every address: Address { not is_lost(job, layout, address) })

  job.layout is some(layout) and not all_outcomes(job, layout).any(outcome => outcome.is_lost)
}

pub fn map(job: Rescue) -> Text {
  // It ends by map_writer.listing every byte that was lost, and no others.
  claim if job.layout is some(layout) and not is_all_recovered(job) {
    result.ends_with(map_writer.listing(lost_ranges(job, layout)))
  }

  claim result.starts_with(map_writer.notice(job.ending))
  claim if job.layout is some(layout) and not layout.is_spacing_clear {
    result.contains(map_writer.spacing_warning)
  }

  layout = job.layout else return map_writer.draw_without_layout(job.ending, revolutions_of(job))
  map_writer.draw(summarize(job, layout))
}

fn revolutions_of(job: Rescue) -> Revolutions {
  exact = F64(job.turning_time) / F64(mechanism.revolution_time)
  Revolutions.read(exact.to_fixed(1)) else panic("that's a number with one place")
}

fn summarize(job: Rescue, layout: Layout) -> Summary {
  var summary = Summary {
    ending: job.ending,
    layout,
    revolutions: revolutions_of(job),
    outcomes: all_outcomes(job, layout),
    passes: layout.tracks().map(track => job.schedule.pass_count(track)),
    first_unread: job.first_unread(),
  }

  summary.warns_of_numbers = summary.are_numbers_a_guess()
  if job.findings.earlier is some(earlier) {
    sectors = summary.recovered_count() - earlier.summary.recovered_count()
    summary.latest = Share { sectors, revolutions: summary.revolutions }
    summary.revolutions += earlier.summary.revolutions
  }

  summary
}

// The program never calls this. It names the ranges for the claim on `map`, and its own claims say
// that they're the bytes of the image that were lost.
fn lost_ranges(job: Rescue, layout: Layout) -> List<ByteRange> {
  claim every address: Address {
    if layout.has(address) {
      start = layout.place_of(address) * layout.sector_size()
      every offset in start..start + layout.sector_size() {
        is_listed(result, offset) == is_lost(job, layout, address)
      }
    }
  }

  claim every range in result {
    0 <= range.first <= range.last < layout.sector_count() * layout.sector_size()
  }

  map_writer.ranges_of(all_outcomes(job, layout), fields.sector_size(layout.size_code))
}
