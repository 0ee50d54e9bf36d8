import ./controller { Controller }
import ./simulator/description { Damage, Description }
import ./simulator/samples { machine_with, small, small_with }

fn job_on(described: Description) -> Rescue {
  with Controller = machine_with(described) { rescue.run(3) }
}

test "a healthy disk's map is one row" {
  job = job_on(small)
  expect is_all_recovered(job)
  expect map(job) == """
    250 kbit/s, 35 double-spaced cylinders, 1 side, sectors 1-5 of 128 bytes
    Recovered 175 of 175 sectors in 64.5 revolutions.

    cylinders  side 0  passes
         0-34  .....        1

    .  recovered on the first pass

    """
}

test "each loss is shown with its cause and its place in the image" {
  damage = [
    Damage { fault: :bad_data, cylinders: (1, 2), side: 1, sectors: (2, 2) },
    Damage { fault: :bad_data, cylinders: (3, 3), sectors: (3, 3), unless_moving: :outward },
    Damage { fault: :no_data_mark, cylinders: (4, 4), side: 0, sectors: (5, 5) },
    Damage { fault: :wrong_side, cylinders: (4, 4), side: 1, sectors: (1, 1) },
    Damage { fault: :bad_header, cylinders: (34, 34), side: 1 },
  ]

  job = job_on(Description { ..small_with(damage), sides: 2 })
  expect not is_all_recovered(job)
  expect map(job) == """
    250 kbit/s, 35 double-spaced cylinders, 2 sides, sectors 1-5 of 128 bytes
    Recovered 341 of 350 sectors in 98.9 revolutions.

    cylinders  side 0  passes  side 1  passes
            0  .....        1  .....        1
          1-2  .....        1  .D...        3
            3  ..+..        2  ..+..        2
            4  ....D        3  A....        3
         5-33  .....        1  .....        1
           34  .....        1  HHHHH        3

    .  recovered on the first pass
    +  recovered on a retry
    D  data missing or with a bad checksum
    A  header gives another address
    H  header missing or with a bad checksum

    These bytes of the image were lost, and are zeros:
      2048-2175
      3328-3455
      5632-5887
      44160-44799

    """
}

test "a blank disk isn't called recovered" {
  job = job_on(small_with([Damage { fault: :erased }]))
  expect not is_all_recovered(job)
  expect map(job) == "No sector header could be read in 181.6 revolutions.\n"
}

test "a changed disk's map says so, and shows what wasn't reached" {
  expect map(job_on(Description { ..small, swap_after_ms: 1500 })) == """
    The disk was changed, which ended the job. It may have more than is shown here.
    250 kbit/s, 35 double-spaced cylinders, 1 side, sectors 1-5 of 128 bytes
    Recovered 14 of 175 sectors in 7.0 revolutions.

    cylinders  side 0  passes
          0-1  .....        1
            2  ...?.        0
         3-34  ?????        0

    .  recovered on the first pass
    ?  the disk was changed before the track's first pass was done

    These bytes of the image were lost, and are zeros:
      1664-1791
      1920-22399

    """
}

// Position 2 calls itself cylinder 2, and no other cylinder's number fits either spacing.
test "a spacing that few headers agree on is called doubtful" {
  text = map(job_on(small_with([Damage { fault: :wrong_cylinder }])))
  expect text.contains("Too few headers agree on that spacing")
}

test "a sector that was read under a guess at the spacing is listed as lost" {
  text = map(job_on(Description { ..small, cylinders: 2 }))
  expect text.contains("Recovered 5 of 175") and text.contains(" 1  SSSSS ")
  expect text.contains("S  address can't be checked") and text.ends_with("zeros:\n  640-22399\n")
}
