// Four slots, so a header comes every 50 ms.
test listening_time {
  [], 4, 0                               => 200_000
  [10_000, 110_000, 160_000], 4, 0       => 60_500
  [10_000, 60_000, 110_000], 4, 0        => 200_000
  [10_000, 110_000, 160_000], 4, 455_000 => 5_500
}

type Slots = Int where 4 <= it <= 137

test "a retry listens until every missing header has passed" (
  slots: Slots,
  missing: List<u8>,
  arrival: u32,
) {
  times = List.filled_by(slots, slot => slot * revolution_time / slots)
  missing_times = missing.map(slot => times[slot % slots])
  listening = listening_time(times.filter(time => not missing_times.has(time)), slots, arrival)
  expect listening <= revolution_time
  for time in missing_times {
    expect (time - arrival).floor_mod(revolution_time) < listening
  }
}
