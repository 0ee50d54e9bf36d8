import ./findings { Heard, findings_of }
import ./jobs { earlier_of }
import ./rescue
import ./simulator/description { Damage, Description }
import ./simulator/samples { small, small_with }
import ./track_spacing { likely_spacing }

test slot_count {
  [], 1                => 4
  [0], 1               => 4
  [100_000], 2         => 4
  [66_666], 3          => 6
  [50_000], 4          => 4
  [50_000], 7          => 8
  [40_000], 2          => 5
  [80_000, 120_000], 2 => 5
  [46_153, 61_539], 4  => 13
  [1459], 2            => 137
}

// The gaps can't tell a count from its multiples, unless they have no factor in common with it.
test "two headers give the true count of slots, or one that the same timing would" (
  one: u8,
  other: u8,
) {
  for slots in 4..=137 {
    (from, to) = (Int(min(one, other)), Int(max(one, other)))
    gap = (to * revolution_time / slots - from * revolution_time / slots) % revolution_time
    fewest = slots / slots.gcd(to - from)
    expect slot_count([gap], 1) == 4.round_up(fewest)
  }
}

test sector_range {
  1, 9, 9     => (1, 9)
  1, 9, 1     => (1, 9)
  1, 8, 9     => (1, 9)
  3, 8, 9     => (1, 9)
  0, 14, 16   => (0, 15)
  193, 200, 9 => (193, 201)
  249, 255, 9 => (247, 255)
}

test usual_cylinder_count {
  1, 2  => 35
  35, 2 => 35
  36, 2 => 40
  41, 2 => 41
  41, 1 => 77
  78, 1 => 80
  84, 1 => 84
}

test "the layout covers every header, and has the commonest size" {
  found = findings_of([
    Heard { position: 0, cylinder: 0, number: 3, size_code: 3 },
    Heard { position: 4, cylinder: 2, number: 2, side: 1 },
    Heard { position: 76, cylinder: 38, number: 5 },
  ])

  layout = infer(found, 2) else panic("headers were heard")
  expect layout == Layout {
    rate: :k250,
    spacing: 2,
    is_spacing_clear: true,
    cylinders: 40,
    sides: 2,
    first_sector: 2,
    last_sector: 5,
    size_code: 2,
  }

  expect layout.tracks().size == 80 and layout.tracks()[3] == Track { position: 2, side: 1 }
  expect layout.addresses_on(Track { position: 2, side: 1 }) == [2, 3, 4, 5].map(number => Address {
    cylinder: 1,
    side: 1,
    number: u8(number),
    size_code: 2,
  })
}

test "a side whose headers are all bad still counts" {
  var found = findings_of([Heard { position: 0, cylinder: 0 }])
  expect infer(found, 1)?.sides == 1
  found.on(Track { position: 9, side: 1 }).note_mark(0)
  expect infer(found, 1)?.sides == 2
}

expect infer(findings_of([]), 1) is none

fn inferred(found: Findings) -> Layout {
  infer(found, likely_spacing(found)) else panic("there's no layout")
}

// Only marks show the last five cylinders and side 1, and only timing shows sector 5.
test "with nothing new heard, the layout and the image are the earlier ones" {
  damage = [
    Damage { fault: :bad_header, cylinders: (35, 39) },
    Damage { fault: :bad_header, side: 1 },
    Damage { fault: :erased, sectors: (5, 5) },
  ]

  earlier = earlier_of(Description { ..small_with(damage), cylinders: 40, sides: 2 })
  found = findings_of([], earlier)
  expect inferred(found) == earlier.layout()
    and rescue.image(found, inferred(found)) == earlier.image.value
}

test "a new header extends the earlier layout, but can't change its spacing or its size" {
  earlier = earlier_of(small)
  headers =
    List.filled_by(250, i => Heard { position: 72, cylinder: 72, side: 1, number: u8(i % 7) })
  expect inferred(findings_of(headers, earlier))
    == Layout { ..earlier.layout(), cylinders: 40, sides: 2, first_sector: 0, last_sector: 6 }
}

test "a new header corrects a guess at the numbers, and the earlier sectors move with them" {
  damage = Damage { fault: :erased, sectors: (6, 6) }
  earlier = earlier_of(Description { ..small_with([damage]), first_sector: 2 })
  found = findings_of([Heard { position: 0, cylinder: 0, number: 6, size_code: 0 }], earlier)
  expect earlier.layout().first_sector == 1
  expect inferred(found) == Layout { ..earlier.layout(), first_sector: 2, last_sector: 6 }
  expect rescue.image(found, inferred(found))
    == earlier.image.value[128..] + earlier.image.value[..128]
}

test "there's no layout if no count of slots fits both the earlier map and the timing" {
  var found = findings_of([Heard { position: 0, cylinder: 0, number: 255 }], earlier_of(small))
  found.on(Track { position: 0, side: 0 }).note_mark(revolution_time / 7)
  expect infer(found, 2) is none
}

// Sector 0 is only heard on cylinder 3, whose losses are all "?" if the change cuts its pass short.
test "the earlier numbers stand, even where the map doesn't show that they were heard" {
  damage = [
    Damage { fault: :erased, cylinders: (0, 2), sectors: (0, 0) },
    Damage { fault: :bad_data, sectors: (0, 0) },
  ]

  var is_covered = false
  for ms in 1600..2000 by 10 {
    described = Description { ..small_with(damage), first_sector: 0, swap_after_ms: u32(ms) }
    earlier = earlier_of(described)
    expect inferred(findings_of([], earlier)) == earlier.layout()
    if earlier.layout().first_sector == 0 and not earlier.summary.outcomes.has(:bad_data) {
      is_covered = true
    }
  }

  expect is_covered
}
