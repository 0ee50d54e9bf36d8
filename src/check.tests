import ./earlier { track_of, whole }
import ./jobs { earlier_of, run_job }
import ./simulator/description { Damage, Description }
import ./simulator/samples { contents_of, fault_at, small, small_with, two_bad_sectors }

test "sectors that are alike are no witnesses, however many there are and wherever they lie" {
  var files = whole()
  alike = each<List<Int>>([0, 1], [3, 174], [7, 90, 91])
  for place in alike {
    files.image[place * 128..(place + 1) * 128].copy_from("xy".repeat(64))
  }

  earlier = files.parse()
  for place, address in earlier.layout().addresses() {
    expect is_witness(earlier, track_of(place / 5), address) == not alike.has(place)
  }
}

test "the check goes by fewest losses, then fewest passes, then latest, for eight tracks" {
  var files = whole()
  files.fill(5 * 10, 175, 0xe5)
  for place in [5 * 9, 5 * 9 + 1, 5 * 8, 5 * 2] { files.lose(place) }
  (files.summary.passes[8], files.summary.passes[7], files.summary.passes[6]) = (2, 2, 3)
  expect tracks(files.parse(), 4) == [5, 4, 3, 1, 0, 7, 6, 2].map(cylinder => track_of(cylinder))
  expect tracks(files.parse(), 3) == [5, 4, 3, 1, 0, 7, 2, 8].map(cylinder => track_of(cylinder))
  expect tracks(files.parse(), 2) == [5, 4, 3, 1, 0, 2, 9].map(cylinder => track_of(cylinder))
}

test "the check stops after the pass in which a fourth witness matches" {
  (first_bad, passes) = each((5, 1), (4, 2), (3, 2), (2, 4))
  worn = small_with([Damage { fault: :bad_data, cylinders: (20, 34), sectors: (u8(first_bad), 5) }])
  done = run_job(worn, earlier: earlier_of(two_bad_sectors))
  expect done.cylinders().filter(cylinder => cylinder > 6) == [34, 33, 32, 31][..passes] + [35]
  expect done.image() == contents_of(small)
}

test "the check gives up after eight passes" {
  earlier = earlier_of(two_bad_sectors)
  seven_dead =
    run_job(small_with([Damage { fault: :erased, cylinders: (28, 34) }]), earlier: earlier)
  eight_dead =
    run_job(small_with([Damage { fault: :erased, cylinders: (27, 34) }]), earlier: earlier)
  expect seven_dead.image() == contents_of(small)
  expect eight_dead.job is none and eight_dead.cylinders() == [34, 33, 32, 31, 30, 29, 28, 27]
}

test "three matches aren't enough" {
  damage = [
    Damage { fault: :bad_data, cylinders: (0, 33) },
    Damage { fault: :bad_data, sectors: (4, 5) },
  ]

  expect run_job(small_with(damage), earlier: earlier_of(two_bad_sectors)).job is none
}

test "a disk that reads from only one direction passes the check" {
  one_way = small_with([Damage { fault: :erased, unless_moving: each(Direction.all) }])
  expect run_job(one_way, passes: 3, earlier: earlier_of(two_bad_sectors)).image()
    == contents_of(small)
}

test "a disk of another format doesn't pass the check" {
  other = each(
    Description { ..small, rate: 500 },
    Description { ..small, spacing: 1, cylinders: 80 },
    Description { ..small, sector_size: 256 },
    Description { ..small, sectors: 6, first_sector: 250 },
  )

  done = run_job(other, earlier: earlier_of(two_bad_sectors))
  expect done.job is none and done.visits().size == 8
}

// Both disks have the same labels, but no multiple of 130 slots has room for 137 numbers.
test "a disk whose timing can't fit the earlier layout isn't the same disk" {
  dense = Description { ..two_bad_sectors, rate: 1000, sectors: 137 }
  done = run_job(Description { ..dense, sectors: 130 }, earlier: earlier_of(dense))
  expect done.job is none and done.visits().size == 1
}

test "a sector that differs stops the job, even after the check has passed" {
  cylinder = each(34, 6, 3)
  var contents = contents_of(small)
  contents[(5 * cylinder + each(0, 2, 4)) * 128] ^= 1
  done = run_job(two_bad_sectors, earlier: earlier_of(two_bad_sectors), contents: contents)
  expect done.job is none and done.cylinders().find(cylinder) == done.visits().size - 1
}

test "a disk change stops the job before a fourth match, and ends it as usual after one" {
  earlier = earlier_of(two_bad_sectors)
  var has_passed = false
  for ms in 0..1800 {
    done = run_job(
      Description { ..two_bad_sectors, swap_after_ms: u32(ms) },
      passes: 20,
      earlier: earlier,
    )
    if done.job is some(job) {
      // The first to pass is changed while the check's pass still has a sector to go.
      expect has_passed or job.findings.tally.matches.size == 4
      expect job.ending is :disk_changed and done.image() == earlier.image.value
      has_passed = true
    } else {
      expect not has_passed and done.visits().size <= 1
    }
  }

  expect has_passed
}

test "a check pass over a track that's been read takes new sectors only if no track is unread" {
  scratched = small_with([Damage { fault: :bad_data, sectors: (2, 2) }])
  swap_after_ms = each<u32?>(none, 3000)
  earlier = earlier_of(Description { ..scratched, swap_after_ms })
  done = run_job(small, passes: 2, earlier: earlier)
  var expected = contents_of(small)
  start = (5 * done.cylinders()[0] + 1) * 128
  if swap_after_ms is not none { expected[start..start + 128].fill(0) }
  expect done.image() == expected
}

test "what a check's first pass takes isn't kept if the check then fails" {
  earlier = earlier_of(Description { ..small, swap_after_ms: 4140 })
  expect run_job(small_with([fault_at(:bad_data, 11, 1)]), passes: 1, earlier: earlier).job is none
}
