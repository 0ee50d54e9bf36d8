import ./jobs { earlier_of, run_job }
import ./resume
import ./simulator/description { Damage, Description }
import ./simulator/samples { fault_at, small, small_with }

test "a healthy disk's map is one row" {
  done = run_job(small, passes: 3)
  expect is_all_recovered(done.rescue())
  expect done.map() == """
    250 kbit/s, 35 double-spaced cylinders, 1 side, sectors 1-5 of 128 bytes
    Recovered 175 of 175 sectors in 64.5 revolutions.

    cylinders  side 0  passes
         0-34  .....        1

    .  recovered on the first pass

    """
}

test "each loss is shown with its cause and its place in the image" {
  damage = [
    Damage { fault: :bad_data, cylinders: (1, 2), side: 1, sectors: (2, 2) },
    Damage { fault: :bad_data, cylinders: (3, 3), sectors: (3, 3), unless_moving: :outward },
    Damage { fault: :no_data_mark, cylinders: (4, 4), side: 0, sectors: (5, 5) },
    Damage { fault: :wrong_side, cylinders: (4, 4), side: 1, sectors: (1, 1) },
    Damage { fault: :bad_header, cylinders: (34, 34), side: 1 },
  ]

  done = run_job(Description { ..small_with(damage), sides: 2 }, passes: 3)
  expect not is_all_recovered(done.rescue())
  expect done.map() == """
    250 kbit/s, 35 double-spaced cylinders, 2 sides, sectors 1-5 of 128 bytes
    Recovered 341 of 350 sectors in 98.9 revolutions.

    cylinders  side 0  passes  side 1  passes
            0  .....        1  .....        1
          1-2  .....        1  .D...        3
            3  ..+..        2  ..+..        2
            4  ....D        3  A....        3
         5-33  .....        1  .....        1
           34  .....        1  HHHHH        3

    .  recovered on the first pass
    +  recovered on a retry
    D  data missing or with a bad checksum
    A  header gives another address
    H  header missing or with a bad checksum

    These bytes of the image were lost, and are zeros:
      2048-2175
      3328-3455
      5632-5887
      44160-44799

    """
}

test "a blank disk isn't called recovered" {
  done = run_job(small_with([Damage { fault: :erased }]), passes: 3)
  expect not is_all_recovered(done.rescue())
  expect done.map() == "No sector header could be read in 181.6 revolutions.\n"
}

test "a changed disk's map says so, and shows what wasn't reached" {
  expect run_job(Description { ..small, swap_after_ms: 1500 }, passes: 3).map() == """
    The disk was changed, which ended the job. It may have more than is shown here.
    250 kbit/s, 35 double-spaced cylinders, 1 side, sectors 1-5 of 128 bytes
    Recovered 14 of 175 sectors in 7.0 revolutions.

    cylinders  side 0  passes
          0-1  .....        1
            2  ...?.        0
         3-34  ?????        0

    .  recovered on the first pass
    ?  the disk was changed before the track's first pass was done

    These bytes of the image were lost, and are zeros:
      1664-1791
      1920-22399

    """
}

// Position 2 calls itself cylinder 2, and no other cylinder's number fits either spacing.
test "a spacing that few headers agree on is called doubtful" {
  text = run_job(small_with([Damage { fault: :wrong_cylinder }]), passes: 3).map()
  expect text.contains("Too few headers agree on that spacing")
}

test "a sector that was read under a guess at the spacing is listed as lost" {
  text = run_job(Description { ..small, cylinders: 2 }, passes: 3).map()
  expect text.contains("Recovered 5 of 175") and text.contains(" 1  SSSSS ")
  expect text.contains("S  address can't be checked") and text.ends_with("zeros:\n  640-22399\n")
}

// The first job loses sectors 1 to 3 of cylinders 4 to 7 as D, A and H. In the second, those
// cylinders have bad data, other addresses, bad headers and no fault.
test "a resumed job's map has totals, keeps the earlier symbols, and goes by all that was heard" {
  faults: [description.Fault] = [:bad_data, :wrong_side, :bad_header]
  var before: List<Damage> = [Damage { ..fault_at(:bad_data, 1, 5), unless_moving: :outward }]
  var after = List<Damage>()
  for index, fault in faults {
    before.push(Damage { fault, cylinders: (4, 7), sectors: (u8(index + 1), u8(index + 1)) })
    after.push(Damage { fault, cylinders: (u8(index + 4), u8(index + 4)) })
  }

  earlier = earlier_of(small_with(before), 2)
  expect map_writer.draw(earlier.summary)
    .contains("Recovered 163 of 175 sectors in 68.8 revolutions")
  expect run_job(small_with(after), passes: 3, earlier: earlier).map() == """
    250 kbit/s, 35 double-spaced cylinders, 1 side, sectors 1-5 of 128 bytes
    Recovered 166 of 175 sectors in 80.7 revolutions.
    This job added 3 sectors in 11.9 revolutions.

    cylinders  side 0  passes
            0  .....        1
            1  ....+        2
          2-3  .....        1
            4  DDD..        3
            5  DAA..        3
            6  DAH..        3
            7  +++..        3
         8-33  .....        1
           34  .....        2

    .  recovered on the first pass
    +  recovered on a retry
    D  data missing or with a bad checksum
    A  header gives another address
    H  header missing or with a bad checksum

    These bytes of the image were lost, and are zeros:
      2560-2943
      3200-3583
      3840-4223

    """
}

// The change leaves cylinder 2 as "...?." with no passes, so it's the only one that can be checked.
test "a check that's a track's first pass takes what it can, and says what's wrong with the rest" {
  earlier = earlier_of(Description { ..small, swap_after_ms: 1500 })
  text = run_job(small, passes: 1, earlier: earlier).map()
  expect text.starts_with("250 kbit/s") and text.contains(" 0-34  .....        1\n")

  (fault, symbol) = each((description.Fault.bad_data, "D"), (:wrong_side, "A"), (:erased, "H"))
  damaged = small_with([fault_at(fault, 2, 4)])
  expect run_job(damaged, passes: 1, earlier: earlier).map().contains(" 2  ...{symbol}.        1\n")
}

// This was saved when a check could use up a track's first pass and take nothing.
const map_with_a_spent_pass = """
  250 kbit/s, 35 double-spaced cylinders, 1 side, sectors 1-5 of 128 bytes
  Recovered 174 of 175 sectors in 73.0 revolutions.
  This job added 115 sectors in 52.8 revolutions.

  cylinders  side 0  passes
       0-10  .....        1
         11  ....?        1
      12-34  .....        1

  .  recovered on the first pass
  ?  the disk was changed before the track's first pass was done

  These bytes of the image were lost, and are zeros:
    7552-7679

  """

test "a sector that an older version's check left unread is retried" {
  var image = samples.contents_of(small)
  image[7552..7680].fill(0)
  earlier = resume.parse(map_with_a_spent_pass, image)
  expect run_job(small, passes: 2, earlier: earlier).map().contains(" 11  ....+        2\n")

  // If something is wrong with it, the retry says what.
  (fault, symbol) = each((description.Fault.bad_data, "D"), (:wrong_side, "A"), (:erased, "H"))
  damaged = small_with([fault_at(fault, 11, 5)])
  expect run_job(damaged, passes: 2, earlier: earlier)
    .map()
    .contains(" 11  ....{symbol}        2\n")
}

test "a header that's been cleaned isn't taken for bad data by a check that can't take its sector" {
  dirty = small_with([Damage { fault: :bad_header, sectors: (2, 2) }])
  earlier = earlier_of(Description { ..dirty, swap_after_ms: 3000 })
  text = run_job(small, passes: 2, earlier: earlier).map()
  expect text.contains("  .H...        2\n") and not text.contains("D")
}

test "a job that adds many sectors writes their number without commas" {
  wide = Description { ..small, sides: 2, sectors: 26 }
  earlier = earlier_of(Description { ..wide, swap_after_ms: 2500 })
  added = 1820 - earlier.summary.recovered_count()
  expect added > 1000
    and run_job(wide, passes: 2, earlier: earlier).map().contains("added {added} sectors in")
}

test "a map says where the limit stopped the first passes, and doesn't blame a disk change" {
  expect run_job(small, passes: 3, revolutions: 20).map() == """
    The job reached its limit of revolutions.
    250 kbit/s, 35 double-spaced cylinders, 1 side, sectors 1-5 of 128 bytes
    Recovered 60 of 175 sectors in 20.3 revolutions.

    cylinders  side 0  passes
         0-11  .....        1
        12-34  ?????        0

    .  recovered on the first pass
    ?  a job ended before the track's first pass was done

    First passes stopped before cylinder 11, side 1, so the disk may have more than is shown here.

    These bytes of the image were lost, and are zeros:
      7680-22399

    """
}

test "a disk that looks whole when the limit stops its first passes gets the same warning" {
  expect run_job(Description { ..small, cylinders: 40 }, passes: 3, revolutions: 54).map() == """
    The job reached its limit of revolutions.
    250 kbit/s, 35 double-spaced cylinders, 1 side, sectors 1-5 of 128 bytes
    Recovered 175 of 175 sectors in 54.2 revolutions.

    cylinders  side 0  passes
         0-34  .....        1

    .  recovered on the first pass

    First passes stopped before cylinder 34, side 1, so the disk may have more than is shown here.

    """
}
