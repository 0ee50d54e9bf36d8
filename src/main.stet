// floppy DISK FOLDER
//
// Puts the disk that DISK describes in the simulated drive, rescues it, and saves its image and its
// map in FOLDER.
import cli
import codec
import io
import json
import system
import ./controller { Controller }
import ./report
import ./rescue { Rescue }
import ./schedule
import ./simulator/description { Description }
import ./simulator/disk { Disk }
import ./simulator/machine { Machine }

// The rules that `rescue.run` proves cover all that's done to the drive.
claim never uses Controller except [rescue.run]

// No file is replaced, since `stage` and `rename_new` only take a name that's free. `io.save_new`
// won't do, because it removes any file that has the name of its own draft.
claim never uses files except [
  files.read,
  io.make_folders,
  io.lock,
  io.stage,
  io.rename_new,
  io.remove,
]

// Only a file that this job made is removed.
claim before io.remove(path, _) { is_own_draft(path) or has_own_file(path) }

// Rescues a simulated floppy disk, and saves disk.img and map.txt in FOLDER.
data Options {
  disk: cli.File,                  // a JSON description of the disk in the drive
  folder: cli.File,                // where to save
  passes: schedule.PassLimit = 5,  // the most passes that any track may get
  contents: cli.File?,             // what's written on the disk, in place of a label in each sector
}

Options is cli.Cli {
  disk as "DISK", folder as "FOLDER", contents as "--contents FILE"
}

const all_recovered = u8(0)
const some_lost = u8(1)
const not_started = u8(2)
const not_saved = u8(3)
const disk_changed = u8(4)

fn load_machine(description_file: Path, contents_file: Path?) -> Machine {
  described = json.decode_strict<Description>(io.read(description_file))
  contents = match contents_file {
    some(file) => io.read(file, max_bytes: described.capacity())
    none => disk.labeled_contents(described, "First disk")
  }

  Machine.new(Disk.new(described, contents))
}

fn map_file(folder: Path) -> Path { "{folder}/map.txt" }
fn image_file(folder: Path) -> Path { "{folder}/disk.img" }

// A hidden name that no other file will have.
fn new_draft_file(folder: Path) -> Path {
  name = ".draft-{codec.hex(Random.bytes(16))}"
  "{folder}/{name}"
}

// A folder that can't take the results is refused now, before the disk is worn for nothing.
fn reserve(folder: Path) -> io.Lock {
  io.make_folders(folder)
  lock = io.lock("{folder}/")
  for file in [map_file(folder), image_file(folder)] {
    if io.exists(file) { fail io.error(file, :exists) }
  }

  try_writing(folder) catch e { fail io.error(folder, e.reason) }
  lock
}

// The file is shorter than any map, so that no job which could be saved is refused.
fn try_writing(folder: Path) {
  draft = new_draft_file(folder)
  io.stage(map_file(folder), "Can this folder take the results of a rescue?\n", at: draft)
  io.remove(draft) catch e {
    clear_up([:of_draft(draft)])
    fail e
  }
}

// A name that this job has given to a file. A rename that fails may or may not have been made, so
// a result's name is the job's own only if that very file is found under it.
type Name = of_draft(Path) | of_result(Path, io.Stat)

// The map goes first, since an image without it would hide its losses.
fn save(folder: Path, job: Rescue, map: Str) {
  claim if succeeds { is_saved(folder, job, map) }
  claim before io.rename_new(_, path, _) { path == map_file(folder) or is_map_saved(folder, map) }

  // Unless clearing up fails too, a failure leaves nothing that was written.
  claim if fails {
    clear_up failed _
      or ((after io.stage(_, _, draft, _) returned _ { was_removed(draft) })
        and is_taken_back(map_file(folder))
        and is_taken_back(image_file(folder)))
  }

  // The map isn't removed while the job's image is there.
  claim before io.remove(path, _) {
    is_own_draft(path) or path == image_file(folder) or is_taken_back(image_file(folder))
  }

  var names = List<Name>()
  {
    save_file(edit names, folder, map_file(folder), map)
    if job.layout is some(layout) {
      save_file(edit names, folder, image_file(folder), rescue.image(job.findings, layout))
    }
  } catch e {
    clear_up(names) catch _ {}  // It's the first failure that says why nothing was saved.
    fail e
  }
}

// The file gets its name only once it's whole. A failure gives that name, and not the draft's.
fn save_file(edit names: List<Name>, folder: Path, path: Path, bytes: [u8]) {
  draft = new_draft_file(folder)
  {
    io.stage(path, bytes, at: draft)
    names.push(:of_draft(draft))
    names.push(:of_result(path, io.stat(draft) else fail io.error(draft, :missing)))
    io.rename_new(draft, path)
  } catch e {
    fail io.error(path, e.reason)
  }
}

// This goes backward and stops at a failure, so the map stays for as long as the image does.
fn clear_up(names: [Name]) {
  for name in reverse names {
    match name {
      :of_draft(draft) => io.remove(draft)
      :of_result(path, own) => if io.stat_no_follow(path) is some(found)
          and found.is_same_file(own) {
        io.remove(path)
      }
    }
  }
}

spec fn is_own_draft(path: Path) -> Bool {
  any io.stage(_, _, draft, _) returned _ { draft == path }
}

spec fn is_own_file(file: io.Stat) -> Bool {
  any io.stat(draft) returned some(own) { is_own_draft(draft) and own.is_same_file(file) }
}

// The latest look was at this name, and found a file that the job wrote.
spec fn has_own_file(path: Path) -> Bool {
  last io.stat_no_follow(seen) returned some(found) and seen == path and is_own_file(found)
}

spec fn was_removed(path: Path) -> Bool {
  any io.remove(removed, _) returned _ { removed == path }
}

// Either no rename to this name was tried, or the name is clear.
spec fn is_taken_back(path: Path) -> Bool {
  not (any io.rename_new(_, to, _) returned _ { to == path }
      or any io.rename_new(_, to, _) failed _ { to == path })
    or is_name_clear(path)
}

// It has been removed, or was found to be free, or to have a file that wasn't written for it.
spec fn is_name_clear(path: Path) -> Bool {
  was_removed(path) or any io.stat_no_follow(seen) returned found {
    seen == path
      and (found is none or any io.stat(draft) returned some(own) {
        is_draft_of(path, draft) and found is some(other) and not other.is_same_file(own)
      })
  }
}

spec fn is_draft_of(path: Path, draft: Path) -> Bool {
  any io.stage(target, _, at, _) returned _ { target == path and at == draft }
}

spec fn was_renamed(draft: Path, path: Path) -> Bool {
  any io.rename_new(from, to, _) returned _ { from == draft and to == path }
}

spec fn is_map_saved(folder: Path, map: Str) -> Bool {
  any io.stage(_, bytes, draft, _) returned _ {
    bytes == map.bytes and was_renamed(draft, map_file(folder))
  }
}

spec fn is_saved(folder: Path, job: Rescue, map: Str) -> Bool {
  is_map_saved(folder, map)
    and after io.rename_new(_, _, _) returned _ { io.remove never called }
    and if job.layout is some(layout) {
      any io.stage(_, bytes, draft, _) returned _ {
        rescue.is_image_of(bytes, job.findings, layout) and was_renamed(draft, image_file(folder))
      }
    }
}

// A file that isn't empty has been written and synced in this folder, and then removed.
spec fn is_shown_writable(folder: Path) -> Bool {
  any io.stage(_, bytes, draft, durable) returned _ {
    bytes.size > 0
      and durable
      and is_draft_in(folder, draft)
      and any io.remove(removed, _) returned _ { removed == draft }
  }
}

spec fn is_draft_in(folder: Path, draft: Path) -> Bool {
  any new_draft_file(place) returned path { place == folder and path == draft }
}

spec fn exit_code_for(job: Rescue) -> Int {
  if job.was_disk_changed { 4 } else if report.is_all_recovered(job) { 0 } else { 1 }
}

fn complain(exit_code: u8, message: Str) -> u8 {
  io.report(exit_code, "floppy: {system.unquoted_line(message)}")
}

fn main() -> u8 {
  // Without a job, only a request such as --help can end with 0.
  claim rescue.run called or result == 2 or cli.report returned result

  // There's one job, with the limit of passes that was asked for.
  claim rescue.run.calls.size <= 1
  claim before rescue.run(limit) {
    any cli.read<Options>(_, _, _, _, _) returned options { limit == options.passes }
  }

  // The drive isn't started until the folder that was asked for has taken a file.
  claim before rescue.run(_) {
    any cli.read<Options>(_, _, _, _, _) returned options {
      is_shown_writable(options.folder.path())
    }
  }

  // Unless saving failed, the job's own map and image are in the folder that was asked for.
  claim rescue.run never called
    or save failed _
    or (last rescue.run returned job and any cli.read<Options>(_, _, _, _, _) returned options {
      is_saved(options.folder.path(), job, report.map(job))
    })

  claim every rescue.run(_) returned job {
    result == if save failed _ { 3 } else { exit_code_for(job) }
  }

  options = cli.read<Options>("floppy") catch e { return cli.report(e) }
  simulated = load_machine(options.disk.path(), options.contents?.path()) catch e {
    return match e {
      io.Error(problem) => complain(not_started, "{problem}")
      json.Error(problem) => complain(not_started, "{options.disk}: {problem}")
    }
  }

  folder = options.folder.path()
  _lock = reserve(folder) catch e { return complain(not_started, "{e}") }
  job = with Controller = take simulated { rescue.run(options.passes) }
  map = report.map(job)
  save(folder, job, map) catch e { return complain(not_saved, "{e}") }
  Console.print(map.trim_end())
  if job.was_disk_changed { return disk_changed }
  if report.is_all_recovered(job) { all_recovered } else { some_lost }
}
