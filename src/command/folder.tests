// What the command does to FOLDER.
import file_details
import io
import sim
import system
import server/scenarios {
  CommandResult, check_concurrent, main_host, power_loss, read_file, read_file_bytes, run_command,
  write_file,
}
import ../main { capacity, folder_files, saved_image, with_tool, write_disk }
import ../simulator/samples { fault_at, small_with }

// A job makes fewer calls on its files than this.
const call_limit = 75

// Reserving the folder, before the drive is started.

test "an earlier rescue is never overwritten" with scenarios {
  name = each("disk.img", "map.txt")
  with_tool(() => {
    write_file("out/{name}", "earlier")
    expect run_command("healthy out")
      == CommandResult { exit_code: 2, stderr: "floppy: \"out/{name}\": it already exists\n" }
    expect read_file("out/{name}") == "earlier"
  })
}

test "a file in place of the folder is refused" with scenarios {
  with_tool(() => {
    expect run_command("healthy letter")
      == CommandResult { exit_code: 2, stderr: "floppy: \"letter\": it isn't a folder\n" }
    expect read_file("letter") == "Dear Ann,"
  })
}

test "a folder that can't be written to is refused before the job starts" with scenarios {
  with_tool(() => {
    main_host().run_function(() => file_details.make_folder("out", 0o555))
    expect run_command("scratched out")
      == CommandResult { exit_code: 2, stderr: "floppy: \"out\": access is denied\n" }
    expect folder_files().is_empty()
  })
}

// Ways for a folder to take no file. Some let one be made, and only fail when it's written or
// synced.
table Obstacle   | reason: system.FsError {
  read_only_mode | :denied
  no_room        | :full
  no_size        | :too_large
  failing_syncs  | :other
}

fn obstruct(obstacle: Obstacle) {
  match obstacle {
    :read_only_mode => main_host().run_function(() => file_details.chmod("out", 0o555))
    :no_room => main_host().edit_disk(disk => { disk.free_bytes = 0 })
    :no_size => main_host().edit_disk(disk => { disk.max_file_size = 0 })

    // The first sync is of the folder's own name.
    :failing_syncs => main_host().edit_disk(disk => { disk.syncs_before_failure = 1 })
  }
}

test "whatever keeps a small file out of the folder, the job doesn't start" with scenarios {
  obstacle = each(Obstacle.all)
  with_tool(() => {
    write_file("out/notes.txt", "earlier")
    earlier = folder_files()
    obstruct(obstacle)
    expect run_command("scratched out")
      == CommandResult { exit_code: 2, stderr: "floppy: {io.error("out", obstacle.reason)}\n" }
    expect folder_files() == earlier
  })
}

test "a folder with room for just the shortest map isn't refused" with scenarios {
  with_tool(() => {
    map = run_command("blank roomy").stdout
    main_host().edit_disk(disk => { disk.free_bytes = map.size })
    expect run_command("blank out") == CommandResult { exit_code: 1, stdout: map }
    expect folder_files() == Map.of_pairs([("map.txt", copy map.bytes)])
  })
}

// Other files and other jobs in the folder.

test "a job adds only its image and its map to a folder, and only once" with scenarios {
  with_tool(() => {
    write_disk("small", small_with([fault_at(:bad_data, 3, 2)]))
    for name in ["notes.txt", "map.txt.tmp", "disk.img.tmp"] { write_file("out/{name}", "mine") }
    var expected = folder_files()
    map = """
      250 kbit/s, 35 double-spaced cylinders, 1 side, sectors 1-5 of 128 bytes
      Recovered 174 of 175 sectors in 68.8 revolutions.

      cylinders  side 0  passes
            0-2  .....        1
              3  .D...        5
           4-34  .....        1

      .  recovered on the first pass
      D  data missing or with a bad checksum

      These bytes of the image were lost, and are zeros:
        2048-2175

      """

    expect run_command("small out") == CommandResult { exit_code: 1, stdout: map }
    expected["map.txt"] = copy map.bytes
    expected["disk.img"] = saved_image()
    expect folder_files() == expected

    expect run_command("small out")
      == CommandResult { exit_code: 2, stderr: "floppy: \"out/map.txt\": it already exists\n" }
    expect folder_files() == expected
  })
}

// This is the name that `io.save_new` gives to its own draft of a map.
test "a file that's named like a draft isn't removed" with scenarios {
  with_tool(() => {
    write_file("out/.map.txt.c250d55d27a9a2d7.saving~", "earlier")
    expect run_command("healthy out").exit_code == 0
    expect read_file("out/.map.txt.c250d55d27a9a2d7.saving~") == "earlier"
  })
}

// A job that's cut short shows the names that jobs use, without the test having to know them.
test "whatever an earlier job left, the next changes none of it" with scenarios {
  with_tool(() => {
    _ = simulate(() => run_command("scratched out"))
    power_loss()  // Otherwise a later one could take away what that job hadn't synced.
    earlier = folder_files()
    _ = run_command("healthy out")
    later = folder_files()
    for name, bytes in earlier { expect later.get(name) == bytes }
  })
}

test "two jobs with one folder act as if one ran after the other" with scenarios {
  with_tool(() => check_concurrent("healthy out", "scratched out"))
}

// The other program takes no lock, and writes only where the name is free.
test "a job that loses a name to another program leaves just that program's file" with scenarios {
  (name, operation) = (each("map.txt", "disk.img"), each(1..=call_limit))
  with_tool(() => {
    (result, was_taken) = sim.pause_at_file_operation(
      operation,
      1m,
      () => run_command("healthy out"),
      _ => {
        is_free = read_file_bytes("out/{name}") is none
        if is_free { write_file("out/{name}", "another's") }
        is_free
      },
    )

    if operation == call_limit { expect was_taken is none }
    if was_taken == true {
      expect result.exit_code is 2 | 3
      expect folder_files().size == 1 and read_file("out/{name}") == "another's"
    } else {
      expect result.exit_code == 0
    }
  })
}

// Saving, when the file system fails or lacks something.

test "whatever fails, an image is whole and has its map" with scenarios {
  with_tool(() => {
    result = simulate(() => run_command("scratched out"))
    if result.exit_code == 1 { expect read_file_bytes("out/disk.img") is not none }
    if read_file_bytes("out/disk.img") is some(image) {
      expect image.size == capacity
      expect read_file("out/map.txt") is some(map) and map.ends_with("  0-127\n")
    }
  })
}

test "an image that doesn't fit leaves no map, so the same command works later" with scenarios {
  with_tool(() => {
    main_host().edit_disk(disk => { disk.max_file_size = capacity - 1 })
    expect run_command("scratched out")
      == CommandResult { exit_code: 3, stderr: "floppy: \"out/disk.img\": it's too large\n" }
    expect folder_files().is_empty()

    main_host().edit_disk(disk => { disk.max_file_size = capacity })
    expect run_command("scratched out").exit_code == 1
    expect folder_files().keys().sorted() == ["disk.img", "map.txt"]
  })
}

// Each number lets that many calls through, and then fails one.
fn run_with_failures(command: Str, failing_calls: [Int]) -> CommandResult {
  main_host().edit_disk(disk => { disk.failing_calls = copy failing_calls })
  result = run_command(command)
  main_host().edit_disk(disk => {
    if failing_calls[0] == call_limit { expect disk.failing_calls.size == failing_calls.size }
    disk.failing_calls = []
  })

  result
}

test "whichever call fails, a job saves all of its results or leaves nothing" with scenarios {
  (disk, calls) = (each("scratched", "blank"), each(0..=call_limit))
  with_tool(() => {
    write_file("out/notes.txt", "earlier")
    earlier = folder_files()
    usual = run_command("{disk} usual")
    result = run_with_failures("{disk} out", [calls])
    if result.exit_code is 2 | 3 {
      expect result.stdout == "" and result.stderr.lines().size == 1
      expect folder_files() == earlier
      expect run_command("{disk} out") == usual
    } else {
      expect result == usual
    }

    var expected = earlier
    for name in ["map.txt", "disk.img"] {
      if read_file_bytes("usual/{name}") is some(bytes) { expected[name] = bytes }
    }

    expect folder_files() == expected
  })
}

test "a second failure while clearing up never leaves an image without its map" with scenarios {
  set_time_limit(120s)
  (first, second) = (each(0..=call_limit), each(0..20))
  with_tool(() => {
    _ = run_with_failures("healthy out", [first, second])
    expect not folder_files().has("disk.img") or folder_files().has("map.txt")
    power_loss()
    expect not folder_files().has("disk.img") or folder_files().has("map.txt")
  })
}

test "a file system without hard links, safe renames or folder syncs takes the results"
    with scenarios {
  with_tool(() => {
    main_host().edit_disk(disk => {
      disk.supports_links = each(true, false)
      disk.supports_new_renames = each(true, false)
      disk.can_sync_folders = each(true, false)
    })

    expect run_command("healthy out").exit_code == 0
    expect folder_files().keys().sorted() == ["disk.img", "map.txt"]
  })
}
