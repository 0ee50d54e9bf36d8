// The command with --revolutions, and what a later job makes of a rescue that it stopped.
import server/scenarios { CommandResult, read_file, read_file_bytes, run_command }
import ../main { expect_stopped, folder_files, saved_image, with_tool, write_disk }
import ../simulator/description { Damage, Description }
import ../simulator/samples { fault_at, small, small_with, two_bad_sectors }

test "a limit that isn't a whole number from 1 up is refused" with scenarios {
  with_tool(() => {
    for value in ["0", "-1", "1.5", "many", "", "99999999999999999999"] {
      result = run_command("healthy out --revolutions={value}")
      expect result.exit_code == 2 and result.stdout == "" and folder_files().is_empty()
      expect result.stderr.contains("--revolutions")
    }
  })
}

test "a limit that allows no pass gives a map and no image" with scenarios {
  with_tool(() => {
    result = run_command("healthy out --revolutions 1")
    expect result.exit_code == 1 and result.stdout.starts_with("The job reached its limit")
    expect folder_files() == Map.of_pairs([("map.txt", copy result.stdout.bytes)])
  })
}

test "the limit can stop a round of retries partway" with scenarios {
  with_tool(() => {
    write_disk("dirty", two_bad_sectors)
    expect run_command("dirty out --revolutions 65") == CommandResult {
      exit_code: 1,
      stdout: """
        The job reached its limit of revolutions.
        250 kbit/s, 35 double-spaced cylinders, 1 side, sectors 1-5 of 128 bytes
        Recovered 173 of 175 sectors in 65.7 revolutions.

        cylinders  side 0  passes
              0-2  .....        1
                3  .D...        2
              4-5  .....        1
                6  ...D.        1
             7-34  .....        1

        .  recovered on the first pass
        D  data missing or with a bad checksum

        These bytes of the image were lost, and are zeros:
          2048-2175
          4224-4351

        """,
    }
  })
}

test "a limit that's only passed during the last pass changes nothing" with scenarios {
  with_tool(() => {
    write_disk("dirty", two_bad_sectors)
    expect run_command("dirty out --revolutions 69") == CommandResult {
      exit_code: 1,
      stdout: """
        250 kbit/s, 35 double-spaced cylinders, 1 side, sectors 1-5 of 128 bytes
        Recovered 173 of 175 sectors in 69.1 revolutions.

        cylinders  side 0  passes
              0-2  .....        1
                3  .D...        5
              4-5  .....        1
                6  ...D.        5
             7-34  .....        1

        .  recovered on the first pass
        D  data missing or with a bad checksum

        These bytes of the image were lost, and are zeros:
          2048-2175
          4224-4351

        """,
    }

    expect run_command("dirty usual").exit_code == 1
    expect read_file("usual/map.txt") == read_file("out/map.txt")
    expect read_file_bytes("usual/disk.img") == saved_image()
  })
}

test "a job that the limit stops is saved, and can be resumed with a limit of its own"
    with scenarios {
  with_tool(() => {
    write_disk("dirty", two_bad_sectors)
    write_disk("cleaned", small_with([fault_at(:bad_data, 3, 2)]))
    write_disk("good", small)
    expect run_command("dirty first --revolutions 67") == CommandResult {
      exit_code: 1,
      stdout: """
        The job reached its limit of revolutions.
        250 kbit/s, 35 double-spaced cylinders, 1 side, sectors 1-5 of 128 bytes
        Recovered 173 of 175 sectors in 67.1 revolutions.

        cylinders  side 0  passes
              0-2  .....        1
                3  .D...        3
              4-5  .....        1
                6  ...D.        3
             7-34  .....        1

        .  recovered on the first pass
        D  data missing or with a bad checksum

        These bytes of the image were lost, and are zeros:
          2048-2175
          4224-4351

        """,
    }

    expect run_command("cleaned more --resume first --passes 9 --revolutions 8") == CommandResult {
      exit_code: 1,
      stdout: """
        The job reached its limit of revolutions.
        250 kbit/s, 35 double-spaced cylinders, 1 side, sectors 1-5 of 128 bytes
        Recovered 174 of 175 sectors in 75.9 revolutions.
        This job added 1 sector in 8.8 revolutions.

        cylinders  side 0  passes
              0-2  .....        1
                3  .D...        5
              4-5  .....        1
                6  ...+.        4
             7-33  .....        1
               34  .....        2

        .  recovered on the first pass
        +  recovered on a retry
        D  data missing or with a bad checksum

        These bytes of the image were lost, and are zeros:
          2048-2175

        """,
    }

    expect run_command("good last --resume more --passes 9 --revolutions 8") == CommandResult {
      exit_code: 0,
      stdout: """
        250 kbit/s, 35 double-spaced cylinders, 1 side, sectors 1-5 of 128 bytes
        Recovered 175 of 175 sectors in 84.5 revolutions.
        This job added 1 sector in 8.6 revolutions.

        cylinders  side 0  passes
              0-2  .....        1
                3  .+...        6
              4-5  .....        1
                6  ...+.        4
             7-32  .....        1
            33-34  .....        2

        .  recovered on the first pass
        +  recovered on a retry

        """,
    }
  })
}

test "exit code 0 waits until the limit has stopped no pass" with scenarios {
  with_tool(() => {
    write_disk("long", Description { ..small, cylinders: 40 })
    first = run_command("long first --revolutions 54")
    expect first.exit_code == 1 and first.stdout.contains("Recovered 175 of 175")
    rest = run_command("long out --resume first")
    expect rest.exit_code == 0 and rest.stdout.contains("Recovered 200 of 200")

    // This only stops the second look past the end.
    write_disk("good", small)
    whole = run_command("good whole --revolutions 63")
    expect whole.exit_code == 1 and whole.stdout.starts_with("The job reached its limit")
    looked = run_command("good looked --resume whole")
    expect looked.exit_code == 0 and looked.stdout.contains("added 0 sectors")
  })
}

test "a limit that stops only the look past the end gives 1, and can be resumed" with scenarios {
  with_tool(() => {
    damage = [
      Damage { fault: :erased, cylinders: (40, 40), unless_moving: :inward },
      Damage { fault: :bad_data, sectors: (3, 3), unless_moving: :inward },
    ]

    edge = Description {
      ..small_with(damage),
      cylinders: 41,
      sides: 2,
      sectors: 9,
      sector_size: 512,
    }

    write_disk("edge", edge)
    var map = """
      The job reached its limit of revolutions.
      250 kbit/s, 40 double-spaced cylinders, 2 sides, sectors 1-9 of 512 bytes
      Recovered 720 of 720 sectors in 131.8 revolutions.

      cylinders  side 0     passes  side 1     passes

      """

    for cylinder in 0..40 {
      track = if cylinder % 2 == 0 { "  ..+......       2" } else { "  .........       1" }
      map.add("{cylinder}".pad_start(9) + "{track}{track}\n")
    }

    map.add("\n.  recovered on the first pass\n+  recovered on a retry\n")
    expect run_command("edge first --revolutions 131")
      == CommandResult { exit_code: 1, stdout: map }
    expect_stopped("edge out --resume first --passes 1", 2, `"first": nothing is left to read`)
    rest = run_command("edge out --resume first --passes 2")
    expect rest.exit_code == 0 and rest.stdout.contains("Recovered 738 of 738")
  })
}
