// floppy DISK FOLDER [--passes N] [--revolutions N] [--contents FILE] [--resume EARLIER]
//
// Puts the disk that DISK describes in the simulated drive, rescues it, and saves its image and its
// map in FOLDER. It can go on from the image and the map in EARLIER.
import cli
import io
import json
import system
import ./controller { Controller }
import ./earlier { Earlier }
import ./report
import ./rescue { Rescue, RevolutionLimit }
import ./results
import ./resume { Refusal }
import ./simulator/description { Description }
import ./simulator/disk { Disk }
import ./simulator/machine { Machine }
import ./turn { PassLimit }

// The rules that `rescue.run` proves cover all that's done to the drive.
claim never uses Controller except [rescue.run]

// No file is replaced, since `stage` and `rename_new` only take a name that's free. `io.save_new`
// won't do, because it removes any file that has the name of its own draft.
claim never uses files except [
  files.read,
  io.make_folders,
  io.lock,
  io.stage,
  io.rename_new,
  io.remove,
]

// Only a file that this job made is removed.
claim before io.remove(path, _) { results.is_own_draft(path) or results.has_own_file(path) }

// Rescues a simulated floppy disk, and saves disk.img and map.txt in FOLDER.
data Options {
  disk: cli.File,                 // a JSON description of the disk in the drive
  folder: cli.File,               // where to save
  passes: PassLimit = 5,          // the most passes that any track may get
  revolutions: RevolutionLimit?,  // begin no pass once this job has turned the disk N times
  contents: cli.File?,            // what's written on the disk, in place of a label in each sector
  resume: cli.File?,              // a folder with an earlier rescue of this disk, to go on from
}

Options is cli.Cli {
  disk as "DISK", folder as "FOLDER", contents as "--contents FILE", resume as "--resume EARLIER"
}

const complete = u8(0)
const incomplete = u8(1)  // A sector was lost, no layout was found, or a pass was stopped.
const not_started = u8(2)
const not_saved = u8(3)
const disk_changed = u8(4)
const not_same_disk = u8(5)

fn load_machine(description_file: Path, contents_file: Path?) -> Machine {
  described = json.decode_strict<Description>(io.read(description_file))
  contents = match contents_file {
    some(file) => io.read(file, max_bytes: described.capacity())
    none => disk.labeled_contents(described, "First disk")
  }

  Machine.new(Disk.new(described, contents))
}

fn load_earlier(folder: Path, pass_limit: PassLimit) -> Earlier {
  earlier = results.load(folder)
  if resume.refusal(earlier, pass_limit) is some(refusal) { fail refusal }
  earlier
}

spec fn exit_code_for(job: Rescue) -> Int {
  if job.ending is :disk_changed { return 4 }
  if report.is_all_recovered(job) and job.ending is :finished { 0 } else { 1 }
}

fn complain(exit_code: u8, message: Str) -> u8 {
  io.report(exit_code, "floppy: {system.unquoted_line(message)}")
}

fn main() -> u8 {
  // Without a job, only a request such as --help can end with 0.
  claim rescue.run called or result == 2 or cli.report returned result

  // There's one job, with the limits that were asked for.
  claim rescue.run.calls.size <= 1
  claim before rescue.run(pass_limit, _, revolution_limit) {
    any cli.read<Options>(_, _, _, _, _) returned options {
      pass_limit == options.passes and revolution_limit == options.revolutions
    }
  }

  // It goes on from the rescue that was asked for, if any, and not from one that's refused.
  claim before rescue.run(pass_limit, from, _) {
    any cli.read<Options>(_, _, _, _, _) returned options {
      match options.resume {
        some(source) => from is some(earlier)
          and results.is_loaded(source.path(), earlier)
          and resume.refusal(earlier, pass_limit) is none
        none => from is none
      }
    }
  }

  // Nothing is saved or printed from a disk that hasn't passed the check.
  claim if rescue.run failed _ {
    result == 5 and results.save never called and Console.print never called
  }

  // The drive isn't started until the folder that was asked for has taken a file.
  claim before rescue.run(_, _, _) {
    any cli.read<Options>(_, _, _, _, _) returned options {
      results.is_shown_writable(options.folder.path())
    }
  }

  // Unless the check or saving failed, the job's own map and image are in the folder that was asked
  // for.
  claim rescue.run never called
    or rescue.run failed _
    or results.save failed _
    or (last rescue.run returned job and any cli.read<Options>(_, _, _, _, _) returned options {
      results.is_saved(options.folder.path(), job, report.map(job))
    })

  claim every rescue.run(_, _, _) returned job {
    result == if results.save failed _ { 3 } else { exit_code_for(job) }
  }

  options = cli.read<Options>("floppy") catch e { return cli.report(e) }
  simulated = load_machine(options.disk.path(), options.contents?.path()) catch e {
    return match e {
      io.Error(problem) => complain(not_started, "{problem}")
      json.Error(problem) => complain(not_started, "{options.disk}: {problem}")
    }
  }

  var earlier: Earlier? = none
  if options.resume?.path() is some(source) {
    earlier = load_earlier(source, options.passes) catch e {
      return match e {
        io.Error(problem) => complain(not_started, "{problem}")
        Refusal(refusal) =>
          complain(not_started, "\"{results.refused_path(source, refusal)}\": {refusal.message}")
      }
    }
  }

  folder = options.folder.path()
  _lock = results.reserve(folder) catch e { return complain(not_started, "{e}") }
  job = with Controller = take simulated {
    rescue.run(options.passes, earlier, options.revolutions)
  } catch rescue.NotSameDisk(_) {
    return complain(not_same_disk, "this wasn't shown to be the same disk, so nothing was saved")
  }

  map = report.map(job)
  results.save(folder, job, map) catch e { return complain(not_saved, "{e}") }
  Console.print(map.trim_end())
  if job.ending is :disk_changed { return disk_changed }

  // A disk can look whole, though the pass that was stopped would have shown more.
  if job.ending is :out_of_revolutions { return incomplete }
  if report.is_all_recovered(job) { complete } else { incomplete }
}
