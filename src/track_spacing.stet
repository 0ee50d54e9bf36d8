// Works out whether a disk's cylinders are one step apart or two.
import ./findings { Findings }
import ./mechanism { Position, Spacing, Track, position_count }

// How many more positions say that cylinders are two steps apart than say one. Position 4, for
// example, has cylinder 2 or cylinder 4.
fn votes_for_double_spacing(findings: Findings) -> Int {
  claim if result >= 2 { do_two_cylinders_fit(findings, 2) }
  claim if result <= -2 { do_two_cylinders_fit(findings, 1) }

  var votes = 0
  for half in 1..position_count / 2 {
    // A lead of one rests on an earlier position, so the next vote comes from a second cylinder.
    invariant if votes >= 1 {
      any one: Position { one < 2 * half and fits(findings, one, 2) }
    }

    invariant if votes <= -1 {
      any one: Position { one < 2 * half and fits(findings, one, 1) }
    }

    position = 2 * half
    votes += Int(fits(findings, position, 2)) - Int(fits(findings, position, 1))
  }

  votes
}

// Whether a header here names the cylinder that this spacing would put here. Position 0 is no clue.
fn fits(findings: Findings, position: Position, spacing: Spacing) -> Bool {
  position > 0 and [0, 1].any(side => {
    log = findings.on(Track { position, side })
    log.headers.any((address, _) => Int(address.cylinder) * spacing == position)
  })
}

spec fn do_two_cylinders_fit(findings: Findings, spacing: Spacing) -> Bool {
  any one: Position, other: Position {
    one < other and fits(findings, one, spacing) and fits(findings, other, spacing)
  }
}

// Whether the spacing rests on more than one cylinder's number, which could be wrong. An earlier
// map is taken at its word.
pub spec fn is_borne_out(findings: Findings, spacing: Spacing) -> Bool {
  do_two_cylinders_fit(findings, spacing)
    or (findings.earlier is some(earlier)
      and earlier.layout().is_spacing_clear
      and earlier.layout().spacing == spacing)
    or (spacing == 1 and any track: Track {
      track.position % 2 == 1 and findings.on(track).is_formatted()
    })
}

// Returns none while the spacing could still be either.
pub fn clear_spacing(findings: Findings) -> Spacing? {
  claim if result is some(spacing) { is_borne_out(findings, spacing) }

  if findings.earlier is some(earlier) { return earlier.layout().spacing }

  // A double-spaced disk has nothing at an odd position.
  for position in 1..position_count by 2 {
    if [0, 1].any(side => findings.on(Track { position, side }).is_formatted()) { return 1 }
  }

  // It takes two cylinders, since one may have been written with the wrong number.
  votes = votes_for_double_spacing(findings)
  if votes >= 2 { 2 } else if votes <= -2 { 1 } else { none }
}

// With no evidence it's single spacing, which leaves no position out.
pub fn likely_spacing(findings: Findings) -> Spacing {
  clear_spacing(findings) else if rough_votes(findings) > 0 { 2 } else { 1 }
}

// For when few cylinder numbers fit either spacing: each header votes for the one that's nearer.
fn rough_votes(findings: Findings) -> Int {
  var votes = 0
  for position in 2..position_count by 2 {
    for side in 0..2 {
      for address, _ in findings.on(Track { position, side }).headers {
        votes += (3 * position - 4 * Int(address.cylinder)).sign()
      }
    }
  }

  votes
}
