// Reserves a folder for a job, and saves its map and image there: both of them, or nothing. A
// later job may load them.
import codec
import io
import ./earlier { Earlier }
import ./map_writer
import ./mechanism
import ./rescue { Rescue }
import ./resume { Refusal }

// No job writes more than these, so they only keep a stray file from filling the memory. An image
// has at most 256 sectors of 1024 bytes on a track, and a map has under 32 bytes for each sector.
const largest_image = mechanism.track_count * 256 * 1024
const largest_map = mechanism.track_count * 256 * 32

fn map_file(folder: Path) -> Path { "{folder}/map.txt" }
fn image_file(folder: Path) -> Path { "{folder}/disk.img" }

// This takes no lock, since the folder may be read-only. The files never change once they're saved.
pub fn load(folder: Path) -> Earlier {
  claim never uses files except [files.read]
  claim if succeeds { is_loaded(folder, result) }

  map = io.read(map_file(folder), max_bytes: largest_map)
  image = io.read(image_file(folder), max_bytes: largest_image)
  resume.parse(map.utf8() else fail Refusal.bad_map, image)
}

pub spec fn is_loaded(folder: Path, earlier: Earlier) -> Bool {
  any io.read(path, _) returned bytes {
    path == image_file(folder) and bytes == earlier.image.value
  }
    and any io.read(path, _) returned bytes {
      path == map_file(folder) and bytes == map_writer.draw(earlier.summary).bytes
    }
}

// The file or the folder that a refusal is about.
pub fn refused_path(folder: Path, refusal: Refusal) -> Path {
  match refusal {
    :bad_map => map_file(folder)
    :wrong_size | :filled_loss => image_file(folder)
    :guessed_spacing | :finished | :out_of_passes | :few_witnesses => folder
  }
}

// A hidden name that no other file will have.
fn new_draft_file(folder: Path) -> Path {
  name = ".draft-{codec.hex(Random.bytes(16))}"
  "{folder}/{name}"
}

// A folder that can't take the results is refused now, before the disk is worn for nothing.
pub fn reserve(folder: Path) -> io.Lock {
  io.make_folders(folder)
  lock = io.lock("{folder}/")
  for file in [map_file(folder), image_file(folder)] {
    if io.exists(file) { fail io.error(file, :exists) }
  }

  try_writing(folder) catch e { fail io.error(folder, e.reason) }
  lock
}

// The file is shorter than any map, so that no job which could be saved is refused.
fn try_writing(folder: Path) {
  draft = new_draft_file(folder)
  io.stage(map_file(folder), "Can this folder take the results of a rescue?\n", at: draft)
  io.remove(draft) catch e {
    clear_up([:of_draft(draft)])
    fail e
  }
}

// A name that this job has given to a file. A rename that fails may or may not have been made, so
// a result's name is the job's own only if that very file is found under it.
type Name = of_draft(Path) | of_result(Path, io.Stat)

// The map goes first, since an image without it would hide its losses.
pub fn save(folder: Path, job: Rescue, map: Str) {
  claim if succeeds { is_saved(folder, job, map) }
  claim before io.rename_new(_, path, _) { path == map_file(folder) or is_map_saved(folder, map) }

  // Unless clearing up fails too, a failure leaves nothing that was written.
  claim if fails {
    clear_up failed _
      or ((after io.stage(_, _, draft, _) returned _ { was_removed(draft) })
        and is_taken_back(map_file(folder))
        and is_taken_back(image_file(folder)))
  }

  // The map isn't removed while the job's image is there.
  claim before io.remove(path, _) {
    is_own_draft(path) or path == image_file(folder) or is_taken_back(image_file(folder))
  }

  var names = List<Name>()
  {
    save_file(edit names, folder, map_file(folder), map)
    if job.layout is some(layout) {
      save_file(edit names, folder, image_file(folder), rescue.image(job.findings, layout))
    }
  } catch e {
    clear_up(names) catch _ {}  // It's the first failure that says why nothing was saved.
    fail e
  }
}

// The file gets its name only once it's whole. A failure gives that name, and not the draft's.
fn save_file(edit names: List<Name>, folder: Path, path: Path, bytes: [u8]) {
  draft = new_draft_file(folder)
  {
    io.stage(path, bytes, at: draft)
    names.push(:of_draft(draft))
    names.push(:of_result(path, io.stat(draft) else fail io.error(draft, :missing)))
    io.rename_new(draft, path)
  } catch e {
    fail io.error(path, e.reason)
  }
}

// This goes backward and stops at a failure, so the map stays for as long as the image does.
fn clear_up(names: [Name]) {
  for name in reverse names {
    match name {
      :of_draft(draft) => io.remove(draft)
      :of_result(path, own) => {
        found = io.stat_no_follow(path) else continue
        if found.is_same_file(own) { io.remove(path) }
      }
    }
  }
}

pub spec fn is_own_draft(path: Path) -> Bool {
  any io.stage(_, _, draft, _) returned _ { draft == path }
}

spec fn is_own_file(file: io.Stat) -> Bool {
  any io.stat(draft) returned some(own) { is_own_draft(draft) and own.is_same_file(file) }
}

// The latest look was at this name, and found a file that the job wrote.
pub spec fn has_own_file(path: Path) -> Bool {
  last io.stat_no_follow(seen) returned some(found) and seen == path and is_own_file(found)
}

spec fn was_removed(path: Path) -> Bool {
  any io.remove(removed, _) returned _ { removed == path }
}

// Either no rename to this name was tried, or the name is clear.
spec fn is_taken_back(path: Path) -> Bool {
  not (any io.rename_new(_, to, _) returned _ { to == path }
      or any io.rename_new(_, to, _) failed _ { to == path })
    or is_name_clear(path)
}

// It has been removed, or was found to be free, or to have a file that wasn't written for it.
spec fn is_name_clear(path: Path) -> Bool {
  was_removed(path) or any io.stat_no_follow(seen) returned found {
    seen == path
      and (found is none or any io.stat(draft) returned some(own) {
        is_draft_of(path, draft) and found is some(other) and not other.is_same_file(own)
      })
  }
}

spec fn is_draft_of(path: Path, draft: Path) -> Bool {
  any io.stage(target, _, at, _) returned _ { target == path and at == draft }
}

spec fn was_renamed(draft: Path, path: Path) -> Bool {
  any io.rename_new(from, to, _) returned _ { from == draft and to == path }
}

spec fn is_map_saved(folder: Path, map: Str) -> Bool {
  any io.stage(_, bytes, draft, _) returned _ {
    bytes == map.bytes and was_renamed(draft, map_file(folder))
  }
}

pub spec fn is_saved(folder: Path, job: Rescue, map: Str) -> Bool {
  is_map_saved(folder, map)
    and after io.rename_new(_, _, _) returned _ { io.remove never called }
    and if job.layout is some(layout) {
      any io.stage(_, bytes, draft, _) returned _ {
        rescue.is_image_of(bytes, job.findings, layout)
          and was_renamed(draft, image_file(folder))
          and if job.findings.earlier is some(earlier) {
            rescue.keeps_all_of(earlier, bytes, layout)
          }
      }
    }
}

// A file that isn't empty has been written and synced in this folder, and then removed.
pub spec fn is_shown_writable(folder: Path) -> Bool {
  any io.stage(_, bytes, draft, durable) returned _ {
    bytes.size > 0
      and durable
      and is_draft_in(folder, draft)
      and any io.remove(removed, _) returned _ { removed == draft }
  }
}

spec fn is_draft_in(folder: Path, draft: Path) -> Bool {
  any new_draft_file(place) returned path { place == folder and path == draft }
}
