import ./findings { Heard, findings_of }

// The spacing and whether it's clear, given the cylinders named at positions 0, 2, 4 and so on.
fn spacing_from(cylinders: [u8]) -> (Int, Bool) {
  found = findings_of(List.filled_by(cylinders.size, i => Heard {
    position: 2 * i,
    cylinder: cylinders[i],
  }))

  (likely_spacing(found), clear_spacing(found) is not none)
}

test spacing_from {
  []              => (1, false)
  [0]             => (1, false)
  [0, 1]          => (2, false)
  [0, 1, 2]       => (2, true)
  [0, 2, 4]       => (1, true)
  [0, 1, 4, 6]    => (1, false)
  [0, 1, 4, 6, 8] => (1, true)
  [3, 1, 7, 5]    => (1, false)
  [3, 2, 1, 0]    => (2, false)
  [0, 9, 9]       => (1, false)
}

test "any mark at an odd position settles the spacing" {
  var found = findings_of([Heard { position: 2, cylinder: 1 }])
  found.on(Track { position: each(1, 83), side: each(0, 1) }).note_mark(0)
  expect clear_spacing(found) == 1
}
