// The command with --resume.
import file_details
import server/scenarios {
  CommandResult, check_concurrent, main_host, read_file, read_file_bytes, run_command, write_file,
}
import ../main { expect_saved, expect_stopped, labels_without, saved_image, with_tool, write_disk }
import ../resume { Refusal }
import ../simulator/description { Damage, Description }
import ../simulator/samples { fault_at, small, small_with, two_bad_sectors }

const not_same_disk = "this wasn't shown to be the same disk, so nothing was saved"

const first_map = """
  250 kbit/s, 35 double-spaced cylinders, 1 side, sectors 1-5 of 128 bytes
  Recovered 173 of 175 sectors in 63.2 revolutions.

  cylinders  side 0  passes
        0-2  .....        1
          3  .D...        1
        4-5  .....        1
          6  ...D.        1
       7-34  .....        1

  .  recovered on the first pass
  D  data missing or with a bad checksum

  These bytes of the image were lost, and are zeros:
    2048-2175
    4224-4351

  """

// Reads a dirty disk once into the folder "first". Cleaning has mended one of its two bad sectors.
fn with_first_rescue(options: Str, scene: fn()) {
  with_tool(() => {
    write_disk("dirty", two_bad_sectors)
    write_disk("cleaned", small_with([fault_at(:bad_data, 3, 2)]))
    write_file("note", "Dear Ann, the garden is doing well this year. ".repeat(9)[..3 * 128])
    expect run_command("dirty first --passes 1 {options}".trim())
      == CommandResult { exit_code: 1, stdout: first_map }
    scene()
  })
}

fn first_image() -> List<u8> {
  read_file_bytes("first/disk.img") else panic("there's no image")
}

fn page(patron: Str, number: Int) -> Text {
  line = "Dear {patron}, this is page {number} of my letter."
  "{line.pad_end(127)}\n"
}

fn unused_sectors(count: Int) -> Text { "xy".repeat(64 * count) }

// Reads Ann's disk once into the folder "first". Her letter is on cylinder 0.
fn with_anns_rescue(scene: fn()) {
  with_tool(() => {
    damage = Damage { fault: :bad_data, cylinders: (2, 3), sectors: (2, 2), unless_moving: :inward }
    write_disk("ann", small_with([damage]))
    write_file("ann.txt", List.filled_by(5, i => page("Ann", i + 1)).join("") + unused_sectors(15))
    expect run_command("ann first --passes 1 --contents ann.txt") == CommandResult {
      exit_code: 1,
      stdout: """
        250 kbit/s, 35 double-spaced cylinders, 1 side, sectors 1-5 of 128 bytes
        Recovered 174 of 175 sectors in 63.2 revolutions.

        cylinders  side 0  passes
              0-1  .....        1
                2  .D...        1
             3-34  .....        1

        .  recovered on the first pass
        D  data missing or with a bad checksum

        These bytes of the image were lost, and are zeros:
          1408-1535

        """,
    }

    scene()
  })
}

// Reads part of a disk whose sector 0 never reads into the folder "first".
fn with_shifted_rescue(scene: fn()) {
  with_tool(() => {
    clean = Description { ..small, first_sector: 0 }
    write_disk("clean", clean)
    write_disk("dirty", Description {
      ..clean,
      damage: [Damage { fault: :bad_header, sectors: (0, 0) }],
    })

    var map = """
      The job reached its limit of revolutions.
      250 kbit/s, 35 double-spaced cylinders, 1 side, sectors 1-5 of 128 bytes
      The sector numbers are a guess, so every sector may be out of place in the image.
      Recovered 48 of 175 sectors in 20.3 revolutions.

      cylinders  side 0  passes
           0-11  ....H        1
          12-34  ?????        0

      .  recovered on the first pass
      H  header missing or with a bad checksum
      ?  a job ended before the track's first pass was done

      First passes stopped before cylinder 11, side 1, so the disk may have more than is shown here.

      These bytes of the image were lost, and are zeros:

      """

    for start in 512..=6912 by 640 { map.add("  {start}-{start + 127}\n") }
    map.add("  7552-22399\n")
    expect run_command("dirty first --revolutions 20")
      == CommandResult { exit_code: 1, stdout: map }
    scene()
  })
}

// What a resumed job adds.

test "a resumed job adds what cleaning has mended, and can be resumed in turn" with scenarios {
  with_first_rescue("", () => {
    image = first_image()
    main_host().run_function(() => file_details.chmod("first", 0o555))
    result = run_command("cleaned out --resume first --passes 3")
    expect result == CommandResult {
      exit_code: 1,
      stdout: """
        250 kbit/s, 35 double-spaced cylinders, 1 side, sectors 1-5 of 128 bytes
        Recovered 174 of 175 sectors in 74.1 revolutions.
        This job added 1 sector in 10.9 revolutions.

        cylinders  side 0  passes
              0-2  .....        1
                3  .D...        3
              4-5  .....        1
                6  ...+.        2
             7-33  .....        1
               34  .....        2

        .  recovered on the first pass
        +  recovered on a retry
        D  data missing or with a bad checksum

        These bytes of the image were lost, and are zeros:
          2048-2175

        """,
    }

    expect read_file("out/map.txt") == result.stdout
    expect read_file("first/map.txt") == first_map and first_image() == image
    label = "First disk, cylinder 6, side 0, sector 4".pad_end(127)
    expect saved_image() == concat([image[..4224], "{label}\n", image[4352..]])

    write_disk("mended", small)
    last = run_command("mended last --resume out")
    expect last.exit_code == 0 and last.stdout.contains("Recovered 175 of 175")
    expect last.stdout.contains(" 3  .+...        4\n")
      and last.stdout.contains(" 33-34  .....        2\n")
    expect run_command("mended again --resume last")
      == CommandResult { exit_code: 2, stderr: "floppy: \"last\": nothing is left to read\n" }
  })
}

test "a resumed retry comes from the direction that hasn't been tried" with scenarios {
  with_anns_rescue(() => {
    expect run_command("ann out --resume first --passes 2 --contents ann.txt") == CommandResult {
      exit_code: 0,
      stdout: """
        250 kbit/s, 35 double-spaced cylinders, 1 side, sectors 1-5 of 128 bytes
        Recovered 175 of 175 sectors in 69.9 revolutions.
        This job added 1 sector in 6.7 revolutions.

        cylinders  side 0  passes
                0  .....        2
                1  .....        1
                2  .+...        2
             3-34  .....        1

        .  recovered on the first pass
        +  recovered on a retry

        """,
    }
  })
}

// The letter is all that can vouch for the disk, so the check reads the very track that has the
// loss.
test "a retry of a track that the check has read comes from the other direction" with scenarios {
  with_tool(() => {
    write_disk("ann", small_with([Damage { ..fault_at(:bad_data, 0, 2), unless_moving: :inward }]))
    letter = List.filled_by(5, i => page("Ann", i + 1)).join("")
    write_file("ann.txt", letter)
    whole = concat([letter, List.filled(170 * 128, u8(0xe5))])
    holed = concat([whole[..128], List.filled(128, u8(0)), whole[256..]])
    first = """
      250 kbit/s, 35 double-spaced cylinders, 1 side, sectors 1-5 of 128 bytes
      Recovered 174 of 175 sectors in 63.2 revolutions.

      cylinders  side 0  passes
              0  .D...        1
           1-34  .....        1

      .  recovered on the first pass
      D  data missing or with a bad checksum

      These bytes of the image were lost, and are zeros:
        128-255

      """

    expect_saved("ann first --passes 1 --contents ann.txt", 1, first, holed)

    more = """
      250 kbit/s, 35 double-spaced cylinders, 1 side, sectors 1-5 of 128 bytes
      Recovered 175 of 175 sectors in 69.0 revolutions.
      This job added 1 sector in 5.8 revolutions.

      cylinders  side 0  passes
              0  .+...        3
           1-34  .....        1

      .  recovered on the first pass
      +  recovered on a retry

      """

    expect_saved("ann more --resume first --passes 3 --contents ann.txt", 0, more, whole)
  })
}

test "a worn disk is whole after a stopped check, a disk change and a cleaning" with scenarios {
  with_tool(() => {
    clean = Description {
      ..small,
      rate: 300,
      cylinders: 40,
      spacing: 1,
      sides: 2,
      sector_size: 256,
      interleave: 2,
      skew: 1,
    }

    damage = [
      Damage { ..fault_at(:bad_data, 1, 3), side: 0, unless_moving: :inward },
      Damage { ..fault_at(:bad_data, 2, 3), side: 0, unless_moving: :inward },
      Damage { ..fault_at(:wrong_side, 9, 1), side: 1 },
      Damage { ..fault_at(:no_data_mark, 20, 5), side: 0 },
      Damage { ..fault_at(:bad_header, 20, 1), side: 1 },
    ]

    write_disk("clean", clean)
    write_disk("worn", Description { ..clean, damage })
    write_disk("swapped", Description { ..clean, damage, swap_after_ms: 1150 })
    holed = labels_without(clean, [(24_320, 24_575), (52_224, 52_735)])
    first = """
      300 kbit/s, 40 single-spaced cylinders, 2 sides, sectors 1-5 of 256 bytes
      Recovered 397 of 400 sectors in 179.0 revolutions.

      cylinders  side 0  passes  side 1  passes
              0  .....        1  .....        1
              1  ..+..        2  .....        1
            2-8  .....        1  .....        1
              9  .....        1  A....        2
          10-19  .....        1  .....        1
             20  ....D        2  H....        2
          21-39  .....        1  .....        1

      .  recovered on the first pass
      +  recovered on a retry
      D  data missing or with a bad checksum
      A  header gives another address
      H  header missing or with a bad checksum

      These bytes of the image were lost, and are zeros:
        24320-24575
        52224-52735

      """

    expect_saved("worn first --passes 2", 1, first, holed)
    expect_stopped("clean out --resume first --revolutions 2", 5, not_same_disk)

    second = """
      The disk was changed, which ended the job. It may have more than is shown here.
      300 kbit/s, 40 single-spaced cylinders, 2 sides, sectors 1-5 of 256 bytes
      Recovered 397 of 400 sectors in 184.2 revolutions.
      This job added 0 sectors in 5.2 revolutions.

      cylinders  side 0  passes  side 1  passes
              0  .....        1  .....        1
              1  ..+..        2  .....        1
            2-8  .....        1  .....        1
              9  .....        1  A....        2
          10-19  .....        1  .....        1
             20  ....D        2  H....        2
          21-38  .....        1  .....        1
             39  .....        1  .....        2

      .  recovered on the first pass
      +  recovered on a retry
      D  data missing or with a bad checksum
      A  header gives another address
      H  header missing or with a bad checksum

      These bytes of the image were lost, and are zeros:
        24320-24575
        52224-52735

      """

    expect_saved("swapped second --resume first", 4, second, holed)

    third = """
      300 kbit/s, 40 single-spaced cylinders, 2 sides, sectors 1-5 of 256 bytes
      Recovered 400 of 400 sectors in 281.8 revolutions.
      This job added 3 sectors in 97.6 revolutions.

      cylinders  side 0  passes  side 1  passes
              0  .....        1  .....        1
              1  ..+..        2  .....        1
            2-8  .....        1  .....        1
              9  .....        1  +....        3
          10-19  .....        1  .....        1
             20  ....+        3  +....        3
          21-38  .....        1  .....        1
             39  .....        2  .....        2

      .  recovered on the first pass
      +  recovered on a retry

      """

    expect_saved("clean third --resume second", 0, third, labels_without(clean))
  })
}

test "a resumed job finds the cylinders that were silent before cleaning" with scenarios {
  with_tool(() => {
    clean = Description { ..small, cylinders: 40 }
    write_disk("clean", clean)
    write_disk("dirty", Description {
      ..clean,
      damage: [Damage { fault: :erased, cylinders: (30, 39) }],
    })

    expect run_command("dirty first --passes 1") == CommandResult {
      exit_code: 1,
      stdout: """
        250 kbit/s, 35 double-spaced cylinders, 1 side, sectors 1-5 of 128 bytes
        Recovered 150 of 175 sectors in 63.2 revolutions.

        cylinders  side 0  passes
             0-29  .....        1
            30-34  HHHHH        1

        .  recovered on the first pass
        H  header missing or with a bad checksum

        These bytes of the image were lost, and are zeros:
          19200-22399

        """,
    }

    expect run_command("clean out --resume first") == CommandResult {
      exit_code: 0,
      stdout: """
        250 kbit/s, 40 double-spaced cylinders, 1 side, sectors 1-5 of 128 bytes
        Recovered 200 of 200 sectors in 80.0 revolutions.
        This job added 50 sectors in 16.8 revolutions.

        cylinders  side 0  passes
             0-28  .....        1
               29  .....        2
            30-39  +++++        2

        .  recovered on the first pass
        +  recovered on a retry

        """,
    }
  })
}

test "with one pass, a healthy disk that's resumed after a disk change is whole" with scenarios {
  with_tool(() => {
    write_disk("swapped", Description { ..small, swap_after_ms: 4140 })
    write_disk("good", small)
    expect run_command("swapped first --passes 1") == CommandResult {
      exit_code: 4,
      stdout: """
        The disk was changed, which ended the job. It may have more than is shown here.
        250 kbit/s, 35 double-spaced cylinders, 1 side, sectors 1-5 of 128 bytes
        Recovered 59 of 175 sectors in 20.2 revolutions.

        cylinders  side 0  passes
             0-10  .....        1
               11  ....?        0
            12-34  ?????        0

        .  recovered on the first pass
        ?  the disk was changed before the track's first pass was done

        These bytes of the image were lost, and are zeros:
          7552-22399

        """,
    }

    expect run_command("good out --resume first --passes 1") == CommandResult {
      exit_code: 0,
      stdout: """
        250 kbit/s, 35 double-spaced cylinders, 1 side, sectors 1-5 of 128 bytes
        Recovered 175 of 175 sectors in 73.0 revolutions.
        This job added 116 sectors in 52.8 revolutions.

        cylinders  side 0  passes
             0-34  .....        1

        .  recovered on the first pass

        """,
    }

    expect run_command("good whole").exit_code == 0
    expect read_file_bytes("whole/disk.img") == saved_image()
  })
}

test "a disk change after the check is reported for that job only" with scenarios {
  with_first_rescue("", () => {
    write_disk("swapped", Description { ..small, swap_after_ms: 1100 })
    changed = run_command("swapped out --resume first")
    expect changed.exit_code == 4 and changed.stdout.starts_with("The disk was changed")
    expect changed.stdout.contains("added 0 sectors") and saved_image() == first_image()
    later = run_command("cleaned later --resume out")
    expect later.exit_code == 1 and later.stdout.starts_with("250 kbit/s")
  })
}

test "a guess at the sector numbers is warned of, until a later job hears them" with scenarios {
  with_shifted_rescue(() => {
    result = run_command("clean out --resume first")
    expect result.exit_code == 0 and result.stdout.contains("sectors 0-4 of 128 bytes\nRecovered")
  })
}

test "a map that was saved without that warning can still be resumed" with scenarios {
  with_shifted_rescue(() => {
    lines = (read_file("first/map.txt") else panic("there's no map")).lines()
    write_file("older/map.txt", lines.filter(line => not line.contains("guess")).join("\n") + "\n")
    write_file("older/disk.img", first_image())
    disk = each("clean", "dirty")
    expect run_command("{disk} out --resume older") == run_command("{disk} more --resume first")
  })
}

test "a sector that only the check has heard of is H, with no word of a disk change"
    with scenarios {
  with_shifted_rescue(() => {
    expect run_command("clean out --resume first --passes 2") == CommandResult {
      exit_code: 1,
      stdout: """
        250 kbit/s, 35 double-spaced cylinders, 1 side, sectors 0-4 of 128 bytes
        Recovered 174 of 175 sectors in 82.7 revolutions.
        This job added 126 sectors in 62.4 revolutions.

        cylinders  side 0  passes
             0-10  +....        2
               11  H....        2
            12-34  .....        1

        .  recovered on the first pass
        +  recovered on a retry
        H  header missing or with a bad checksum

        These bytes of the image were lost, and are zeros:
          7040-7167

        """,
    }
  })
}

// Disks that don't pass the check.

test "a disk that isn't shown to be the same gives exit code 5, and nothing else" with scenarios {
  disk = each("cleaned --contents other", "hd", "blank", "swapped")
  with_first_rescue("", () => {
    write_file("other", "Another patron's letter\n")
    write_disk("hd", Description {
      rate: 500,
      cylinders: 80,
      sides: 2,
      sectors: 18,
      sector_size: 512,
    })

    write_disk("swapped", Description { ..small, swap_after_ms: 900 })
    expect_stopped("{disk} out --resume first", 5, not_same_disk)
  })
}

test "another patron's disk with the same filler isn't the same disk" with scenarios {
  with_anns_rescue(() => {
    write_disk("bob", small)
    write_file("bob.txt", unused_sectors(11) + page("Bob", 1) + unused_sectors(8))
    expect_stopped("bob out --resume first --contents bob.txt", 5, not_same_disk)
  })
}

test "a limit that stops the check gives exit code 5, and nothing else" with scenarios {
  with_first_rescue("", () => {
    expect_stopped("cleaned out --resume first --revolutions 2", 5, not_same_disk)
  })
}

// Rescues that are refused.

// With one pass, nothing is left to read either.
test "an earlier map or image that's missing or spoiled is refused by name" with scenarios {
  with_first_rescue("", () => {
    (command, image) = ("cleaned out --passes 1 --resume", first_image())
    expect_stopped("{command} copy", 2, `"copy/map.txt": no such file or folder`)
    write_file("copy/map.txt", first_map)
    expect_stopped("{command} copy", 2, `"copy/disk.img": no such file or folder`)
    write_file("copy/disk.img", "cut short\n")
    expect_stopped(
      "{command} copy",
      2,
      `"copy/disk.img": its size isn't the one that the map gives`,
    )
    write_file("copy/disk.img", concat([image[..4300], "!", image[4301..]]))
    expect_stopped(
      "{command} copy",
      2,
      `"copy/disk.img": it has more than zeros in a range that the map calls lost`,
    )
    for map in [copy first_map.bytes[1..], [0xff]] {
      write_file("first/map.txt", map)
      expect_stopped(
        "{command} first",
        2,
        `"first/map.txt": it isn't a map that this program could write`,
      )
    }

    expect run_command("blank nothing").exit_code == 1
    expect_stopped("{command} nothing", 2, `"nothing/disk.img": no such file or folder`)
  })
}

test "an earlier rescue with a guessed spacing is refused" with scenarios {
  with_tool(() => {
    write_disk("small", Description { ..small, swap_after_ms: 1300 })
    expect run_command("small first").exit_code == 4
    expect_stopped(
      "small out --resume first",
      2,
      `"first": its spacing was a guess, so it can't be resumed`,
    )
  })
}

test "an earlier rescue with no passes left, or with three witnesses, is refused" with scenarios {
  with_first_rescue("--contents note", () => {
    command = "dirty out --resume first --contents note"
    expect_stopped(
      "{command} --passes 1",
      2,
      `"first": nothing is left to read, so raise --passes to retry its losses`,
    )
    expect_stopped(command, 2, "\"first\": {Refusal.few_witnesses.message}")
    expect Refusal.few_witnesses.message.starts_with("the disk can't be checked")
  })
}

// The earlier folder stays as it was.

test "an earlier rescue can't be resumed into its own folder" with scenarios {
  with_first_rescue("", () => {
    expect_stopped("cleaned first --resume first", 2, `"first/map.txt": it already exists`)
    expect read_file("first/map.txt") == first_map
  })
}

test "two jobs that resume one rescue into one folder take turns" with scenarios {
  with_first_rescue(
    "",
    () => check_concurrent("cleaned out --resume first", "dirty out --resume first"),
  )
}

test "whatever fails, a resumed job leaves the earlier rescue as it was" with scenarios {
  with_first_rescue("", () => {
    image = first_image()
    _ = simulate(() => run_command("dirty out --resume first"))
    expect read_file("first/map.txt") == first_map and first_image() == image
    if read_file_bytes("out/disk.img") is some(saved) { expect saved == image }
  })
}
