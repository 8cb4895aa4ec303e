// Finds the sidecars in a folder, at any depth.
import file_details
import io
import system

// `relative` is the path below the folder. It's in bytes, since it may not be UTF-8.
pub data Sidecar { relative: List<u8>, path: Path }

pub type Folder {
  pub readonly sidecars: List<Sidecar> = [],                 // These are sorted by `relative`.
  pub readonly unreadable: Map<List<u8>, io.Error> = Map(),  // The top folder's key is empty.
}

pub fn search(top: Path) -> Folder {
  var folder = Folder {}
  folder.add_contents(top, "") catch e { folder.unreadable[List<u8>()] = e }
  folder.sidecars.sort_by(sidecar => sidecar.relative[..])
  folder
}

// Careful: io.walk would give up on a whole folder for one entry that it can't look up.
fn Folder.add_contents(edit self, parent: Path, prefix: Str) {
  for name in io.list_names(parent) {
    relative = prefix + name
    path = parent.inside(name) else panic("a name from a listing is valid")
    @add_entry(path.any_links(), relative) catch e {
      @unreadable[system.raw_name_bytes(relative)] = e
    }
  }
}

fn Folder.add_entry(edit self, path: Path, relative: Str) {
  if file_details.metadata(path, follow: false)?.kind == :folder {
    @add_contents(path, "{relative}/")
  } else if relative.lower_ascii().ends_with(".xmp") and not is_folder(path) {
    @sidecars.push(Sidecar { relative: system.raw_name_bytes(relative), path })
  }
}

// Follows links. What can't be looked up counts as a file, so that reading it reports the reason.
pub fn is_folder(path: Path) -> Bool {
  found = io.stat(path) catch _ { return false }
  found?.kind == :folder
}

// Says whether a file may be there though it wasn't found, since the way to it is unreadable.
pub fn Folder.may_hide(self, relative: [u8]) -> Bool {
  if @unreadable.has(relative[..0]) or @unreadable.has(relative) { return true }
  for at, byte in relative {
    if byte == '/' and @unreadable.has(relative[..at]) { return true }
  }

  false
}
