// Lists the names, sizes and dates below a folder. It opens no file.
import io

// `path` starts below the folder that was scanned.
pub data File { path: Text, size: Int, modified: Moment }

// Something that isn't shown as a frame, and why.
pub data LeftOut { path: Text, reason: Text }

pub data Listing {
  files: List<File> = [],
  skipped: List<LeftOut> = [],
  // These may hide frames or whole layers, so they put every answer in doubt.
  unreadable: List<LeftOut> = [],
}

// A plain file is listed with its own size and date. Anything but a folder is at least named.
spec fn Listing.accounts_for(self, entry: io.WalkEntry) -> Bool {
  is_named = any skipped in @skipped { skipped.path == entry.name }
  if is_hidden(entry.name) { return is_named }
  match entry.stat.kind {
    :folder => true
    :file => any file in @files {
      file.path == entry.name
        and file.size == entry.stat.size
        and file.modified == entry.stat.modified.moment()
    }
    else => is_named or any file in @files { file.path == entry.name }
  }
}

// Fails only if `folder` itself can't be listed.
pub fn list(folder: Path) -> Listing {
  claim if succeeds {
    last io.walk returned found and every entry in found { result.accounts_for(entry) }
  }

  var listing = Listing {}
  entries = io.walk(folder, enter: path => not is_hidden(path), on_failure: (path, e) => {
    listing.unreadable.push(LeftOut { path, reason: "can't be read: {e.reason}" })
  })

  for entry in entries { listing.add(entry) }

  listing
}

// This covers the ._ file that a Mac leaves beside each frame on a shared disk.
fn is_hidden(path: Str) -> Bool { path.starts_with(".") or path.contains("/.") }

fn Listing.add(edit self, entry: io.WalkEntry) {
  claim @accounts_for(entry)
  claim (old @files).is_prefix_of(@files) and (old @skipped).is_prefix_of(@skipped)

  path = entry.name
  if is_hidden(path) { return @skipped.push(LeftOut { path, reason: "hidden" }) }

  match entry.stat.kind {
    :folder => {}
    :file =>
      @files.push(File { path, size: entry.stat.size, modified: entry.stat.modified.moment() })
    :link => @add_link(entry)
    else => @skipped.push(LeftOut { path, reason: "not a file" })
  }
}

// A held frame is often a link to another. A link with nothing known behind it counts as an empty
// file, so that its layer and its frame are still asked for.
fn Listing.add_link(edit self, entry: io.WalkEntry) {
  path = entry.name
  target = io.stat(entry.path) catch e {
    @unreadable.push(LeftOut { path, reason: "a link that can't be followed: {e.reason}" })
    none
  }

  match target {
    none => @files.push(File { path, size: 0, modified: entry.stat.modified.moment() })
    some(stat) if stat.kind is :file => {
      @files.push(File { path, size: stat.size, modified: stat.modified.moment() })
    }
    some(_) => @skipped.push(LeftOut { path, reason: "a link that isn't to a file" })
  }
}
