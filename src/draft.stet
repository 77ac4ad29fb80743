// A draft is a new file that doesn't have its name until it's whole. Unlike one that `io.save_with`
// writes, it can be written by several cores, and synced meanwhile so that little is left for the
// end.

import file_trees
import io
import system { OpenFile }

// `shown` is how failures name the file. Keep the folder open for as long as the draft is.
pub fn create(folder: OpenFile, name: Str, shown: Str) -> io.File {
  encoded = system.encode_file_name(name) else fail io.Error { path: shown, reason: :invalid }
  match Disk.draft(folder, encoded, :nothing, none) {
    :ok(handle) => io.File.of(handle, shown)
    :failed(reason) => fail io.Error { path: shown, reason }
  }
}

// Whether a path leads to a draft, which `create` may take for a killed run's and remove.
pub fn is_draft(path: Path) -> Bool {
  match Disk.real_path(path) {
    :ok(real) => real.cut_last('/').1 is some(name) and file_trees.is_unfinished(name)
    :failed(reason) => fail io.error(path, reason)
  }
}

// Makes the bytes durable, and then gives them the name, unless that has been taken. The caller has
// to sync the folder.
pub fn publish(draft: io.File) {
  claim before Disk.publish(_, _, _) { io.File.sync returned _ }
  claim if succeeds { Disk.publish returned :done }

  draft.sync()
  match Disk.publish(draft.handle, false, false) {
    :done => {}
    :failed(reason) => fail draft.error(reason)
    else => fail draft.error(:busy)
  }
}

// This follows another failure, which is the one to report. If the draft is left, the next one of
// the same name removes it.
pub fn discard(draft: io.File) { _ = Disk.unlink(draft.handle) }

// Saves what `fill` writes to a draft, unless the name is taken by then.
pub fn save_new<E>(path: Path, fill: fn(io.File) fails E | io.Error) {
  folder = match take Disk.open_to_change(:path(path)) {
    :ok(handle) => handle
    :failed(reason) => fail io.error(path, reason)
  }

  shown = path.display()
  (before, after) = shown.cut_last('/')
  draft = create(folder, after else before, shown)
  {
    fill(draft)
    publish(draft)
  } catch e {
    discard(draft)
    fail e
  }

  io.sync_parent(path)
}
