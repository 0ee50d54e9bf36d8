// These tests run the real main on a simulated computer. Here are their helpers, and the tests of a
// plain job. Those of FOLDER, --resume and --revolutions are in command/.
import server/scenarios {
  CommandResult, main_host, read_file, read_file_bytes, run_command, write_file,
}
import ./simulator/description { Damage }
import ./simulator/samples { fault_at, small, small_with }

// The fewest sectors that a disk can have.
const tiny = Description { ..small, sectors: 4 }
pub const capacity = 35 * 4 * 128

pub fn write_disk(name: Str, described: Description) {
  write_file("./{name}", json.encode(described))
}

// Begins with three tiny disks, and a file for --contents.
pub fn with_tool(scene: fn()) {
  healthy = Description { ..tiny, interleave: 2, skew: 1, seed: 7 }
  scratched = Description { ..tiny, damage: [fault_at(:bad_data, 0, 1)] }
  blank = Description { ..tiny, damage: [Damage { fault: :erased }] }
  disks = [healthy, scratched, blank].map(described => json.encode(described))
  files: [(Str, [u8])] = [
    ("healthy", disks[0]),
    ("scratched", disks[1]),
    ("blank", disks[2]),
    ("letter", "Dear Ann,"),
  ]

  scenarios.run(main, autostart: false, files: files, scene)
}

pub fn saved_image() -> List<u8> {
  read_file_bytes("out/disk.img") else panic("there's no image")
}

// Every file in the folder, hidden or not, by its name.
pub fn folder_files() -> Map<Text, List<u8>> {
  main_host().edit_disk(disk => {
    var files = Map<Text, List<u8>>()
    for path, bytes in disk.files {
      if path.strip_prefix("out/") is some(name) { files[name] = bytes }
    }

    files
  })
}

pub fn expect_stopped(command: Str, exit_code: u8, message: Str) {
  expect run_command(command) == CommandResult { exit_code, stderr: "floppy: {message}\n" }
  expect folder_files().is_empty()
}

// The job prints this map, and saves it with this image.
pub fn expect_saved(command: Str, exit_code: u8, map: Str, image: [u8]) {
  folder = command.words().get(1) else panic("the command names no folder")
  expect run_command(command) == CommandResult { exit_code, stdout: map }
  expect read_file("{folder}/map.txt") == map and read_file_bytes("{folder}/disk.img") == image
}

// What the command puts on a disk without --contents, with zeros in these ranges of bytes.
pub fn labels_without(described: Description, lost: [(Int, Int)] = []) -> List<u8> {
  var image = disk.labeled_contents(described, "First disk")
  for (first, last) in lost { image[first..=last].fill(0) }
  image
}

// What a job saves and prints.

test "a healthy disk's bytes are saved, and its map is saved and printed" with scenarios {
  with_tool(() => {
    result = run_command("healthy out --contents letter")
    expect result.exit_code == 0 and result.stderr == ""
    expect result.stdout.contains("Recovered 140 of 140")
      and read_file("out/map.txt") == result.stdout
    expect saved_image() == concat(["Dear Ann,", List.filled(capacity - 9, u8(0xe5))])
  })
}

test "a healthy 1.44 MB disk takes 179 revolutions" with scenarios {
  with_tool(() => {
    dense = Description { rate: 500, cylinders: 80, sides: 2, sectors: 18, sector_size: 512 }
    write_disk("dense", dense)
    map = """
      500 kbit/s, 80 single-spaced cylinders, 2 sides, sectors 1-18 of 512 bytes
      Recovered 2880 of 2880 sectors in 179.1 revolutions.

      cylinders  side 0              passes  side 1              passes
           0-79  ..................       1  ..................       1

      .  recovered on the first pass

      """

    expect_saved("dense out", 0, map, labels_without(dense))
  })
}

test "a disk of an unusual length is taken to have lost its last cylinders" with scenarios {
  with_tool(() => {
    write_disk("odd", Description { ..small, cylinders: 36 })
    map = """
      250 kbit/s, 40 double-spaced cylinders, 1 side, sectors 1-5 of 128 bytes
      Recovered 180 of 200 sectors in 73.4 revolutions.

      cylinders  side 0  passes
           0-35  .....        1
          36-39  HHHHH        3

      .  recovered on the first pass
      H  header missing or with a bad checksum

      These bytes of the image were lost, and are zeros:
        23040-25599

      """

    expect_saved(
      "odd out --passes 3",
      1,
      map,
      labels_without(Description { ..small, cylinders: 40 }, [(23_040, 25_599)]),
    )
  })
}

test "a loss is zeros in the image, and exit code 1" with scenarios {
  with_tool(() => {
    result = run_command("scratched out")
    expect result.exit_code == 1 and result.stdout.ends_with("zeros:\n  0-127\n")
    expect saved_image()[..128].all(byte => byte == 0)
    expect saved_image()[128..].starts_with("First disk, cylinder 0, side 0, sector 2")
  })
}

test "a bad track gets five passes, unless --passes says otherwise" with scenarios {
  with_tool(() => {
    expect run_command("scratched usual").stdout.contains(" 0  D...         5\n")
    expect run_command("scratched gentle --passes 2").stdout.contains(" 0  D...         2\n")
  })
}

test "a last sector that only side 1's timing shows is on the map" with scenarios {
  with_tool(() => {
    damage = [Damage { fault: :erased, side: 0 }, Damage { fault: :erased, sectors: (5, 5) }]
    write_disk("small", Description { ..small_with(damage), sides: 2 })
    var map = """
      250 kbit/s, 35 double-spaced cylinders, 2 sides, sectors 1-5 of 128 bytes
      The sector numbers are a guess, so every sector may be out of place in the image.
      Recovered 140 of 350 sectors in 377.1 revolutions.

      cylinders  side 0  passes  side 1  passes
           0-34  HHHHH        5  ....H        5

      .  recovered on the first pass
      H  header missing or with a bad checksum

      These bytes of the image were lost, and are zeros:
        0-639

      """

    for start in 1152..=43_392 by 1280 { map.add("  {start}-{start + 767}\n") }
    map.add("  44672-44799\n")
    expect run_command("small out") == CommandResult { exit_code: 1, stdout: map }
  })
}

test "a blank disk gives a map and no image" with scenarios {
  with_tool(() => {
    expect run_command("blank out").exit_code == 1
    expect read_file("out/map.txt") is not none and read_file("out/disk.img") is none
  })
}

test "a disk that seems blank takes one round of probes" with scenarios {
  with_tool(() => {
    write_disk("small", small_with([Damage { fault: :erased }]))
    map = "No sector header could be read in 181.6 revolutions.\n"
    expect run_command("small out") == CommandResult { exit_code: 1, stdout: map }
  })
}

test "a changed disk ends the job with exit code 4, and what came before is saved" with scenarios {
  with_tool(() => {
    write_disk("swapped", Description { ..tiny, swap_after_ms: 2000 })
    expect run_command("swapped out").exit_code == 4
    expect saved_image().starts_with("First disk") and not saved_image().contains("Second disk")
  })
}

test "a disk changed before its spacing is clear gives only cylinder 0" with scenarios {
  with_tool(() => {
    write_disk("small", Description { ..small, swap_after_ms: 1300 })
    map = """
      The disk was changed, which ended the job. It may have more than is shown here.
      250 kbit/s, 35 double-spaced cylinders, 1 side, sectors 1-5 of 128 bytes
      Too few headers agree on that spacing, so no cylinder after 0 counts as recovered.
      Recovered 5 of 175 sectors in 6.0 revolutions.

      cylinders  side 0  passes
              0  .....        1
              1  SSSSS        1
           2-34  ?????        0

      .  recovered on the first pass
      S  address can't be checked, since the spacing is a guess
      ?  the disk was changed before the track's first pass was done

      These bytes of the image were lost, and are zeros:
        640-22399

      """

    expect run_command("small out") == CommandResult { exit_code: 4, stdout: map }
  })
}

// Its input.

// The other tests' files are written by the same type that reads them, so this one is spelled out.
test "a disk's file may have every member and fault, or leave out the optional ones"
    with scenarios {
  with_tool(() => {
    write_file(
      "full",
      """
        \{"rate": 250, "cylinders": 35, "spacing": 2, "sides": 1, "sectors": 5, "sector_size": 128,
         "first_sector": 0, "interleave": 2, "skew": 1, "seed": 7, "swap_after_ms": 60000, "damage": [
          \{"fault": "bad_data", "cylinders": [3, 3], "side": 0, "sectors": [0, 0], "percent": 100},
          \{"fault": "bad_header", "cylinders": [3, 3], "sectors": [1, 1]},
          \{"fault": "no_data_mark", "cylinders": [3, 3], "sectors": [2, 2]},
          \{"fault": "wrong_cylinder", "cylinders": [3, 3], "sectors": [3, 3]},
          \{"fault": "wrong_side", "cylinders": [3, 3], "sectors": [4, 4]},
          \{"fault": "erased", "cylinders": [4, 4], "unless_moving": "inward"}]}
        """,
    )
    map = run_command("full out").stdout
    expect map.contains("sectors 0-4 of 128 bytes") and map.contains(" 3  DHDAA        5\n")
    expect map.contains(" 4  +++++        2\n")

    write_file(
      "least",
      `{"rate": 250, "cylinders": 35, "sides": 1, "sectors": 5, "sector_size": 128}`,
    )
    write_disk("same", Description { ..small, spacing: 1, first_sector: 1, interleave: 1, skew: 0 })
    expect run_command("least one") == run_command("same other")
  })
}

test "bad input is refused before anything is saved" with scenarios {
  with_tool(() => {
    write_file("typo", json.encode(tiny).replace("\{", `{"sides_":1,`))
    write_file("long", List.filled(capacity + 1, u8(1)))
    for line in [
      "healthy",
      "missing out",
      "typo out",
      "letter out",
      "healthy out --contents long",
      "healthy out --passes 0",
    ] {
      result = run_command(line)
      expect result.exit_code == 2 and result.stdout == "" and read_file("out/map.txt") is none
    }
  })
}
