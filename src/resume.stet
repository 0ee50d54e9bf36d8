// Whether a job can go on from an earlier rescue. The reasons to refuse are tried in this file's
// order. A job that does go on begins with check.stet's passes, and then makes schedule.stet's.
import ./check
import ./earlier { Earlier }
import ./fields
import ./map_reader
import ./map_writer
import ./mechanism
import ./schedule
import ./turn { PassLimit }

pub table Refusal | message: Str {
  bad_map         | "it isn't a map that this program could write"
  wrong_size      | "its size isn't the one that the map gives"
  filled_loss     | "it has more than zeros in a range that the map calls lost"
  guessed_spacing | "its spacing was a guess, so it can't be resumed"
  finished        | "nothing is left to read"
  out_of_passes   | "nothing is left to read, so raise --passes to retry its losses"
  few_witnesses   | "the disk can't be checked, since too few tracks with a pass left have sectors to compare"
}

// Refuses a map and an image that no job could go on from, whatever its limits.
pub fn parse(map: Str, take image: List<u8>) -> Earlier {
  claim if succeeds {
    map_writer.draw(result.summary) == map and result.image.value == old image
  }

  if map_reader.is_without_layout(map) { fail Refusal.wrong_size }  // That job saved no image.
  summary = map_reader.read(map) else fail Refusal.bad_map
  size = fields.sector_size(summary.layout.size_code)
  if image.size != summary.outcomes.size * size { fail Refusal.wrong_size }
  for place, outcome in summary.outcomes {
    if outcome.is_lost and image[place * size..(place + 1) * size].any(byte => byte != 0) {
      fail Refusal.filled_loss
    }
  }

  if not summary.layout.is_spacing_clear { fail Refusal.guessed_spacing }
  Earlier.new(summary, image)
}

// Why a job with this limit of passes can't go on from here, or none if it can.
pub fn refusal(earlier: Earlier, pass_limit: PassLimit) -> Refusal? {
  can_retry = earlier.tracks_with_a_pass_left(pass_limit).any(track => earlier.losses_on(track) > 0)
  if not can_retry and not mechanism.all_tracks.any(track => earlier.is_unread(track)) {
    if earlier.summary.outcomes.any(outcome => outcome.is_lost) { return :out_of_passes }

    // With nothing lost or unread, the pass that was stopped was the look past the end.
    looks = schedule.looks_due(earlier.layout(), pass_limit, track => earlier.pass_count(track))
    if earlier.summary.ending is not :out_of_revolutions or looks.is_empty() { return :finished }
  }

  if check.is_possible(earlier, pass_limit) { none } else { :few_witnesses }
}
