// Finds the sidecars in a folder, at any depth.
part confined_links

import file_details
import io
import system

// `relative` is the path below the folder. It's in bytes, since it may not be UTF-8.
pub data Sidecar { relative: List<u8>, path: Path }

pub type Folder {
  top: Path,
  pub readonly sidecars: List<Sidecar> = [],  // These are sorted by `relative`.
  // A message for each relative path that couldn't be read, or is a link that wasn't followed.
  pub readonly unsearched: Map<List<u8>, Text> = Map(),
}

const top_itself: List<u8> = []  // This is the top folder's own relative path.

type UnfollowedLink { path: Path, reason: Text }

UnfollowedLink is Shown {
  fn text(self) -> Text { "\"{@path.display()}\": {@reason}" }
}

pub fn search(top: Path) -> Folder {
  var folder = Folder { top }
  folder.add_contents(top, "") catch e { folder.unsearched[top_itself] = "{e}" }
  folder.sidecars.sort_by(sidecar => sidecar.relative[..])
  folder
}

// Careful: io.walk would give up on a whole folder for one entry that it can't look up.
fn Folder.add_contents(edit self, parent: Path, prefix: Str) {
  for name in io.list_names(parent) {
    relative = prefix + name
    @add_entry(name, relative) catch e { @unsearched[system.raw_name_bytes(relative)] = "{e}" }
  }
}

fn Folder.add_entry(edit self, name: Str, relative: Str) {
  inside = path_inside(@top, relative)
  path = inside.any_links()
  kind = file_details.metadata(path, follow: false)?.kind
  if kind == :link {
    if is_confined(inside, path) { check_stays_inside(@top, relative) }
    if leads_to_folder(path) {
      fail UnfollowedLink { path, reason: "it's a link to a folder, which wasn't followed" }
    }
  }

  if kind == :folder {
    @add_contents(path, "{relative}/")
  } else if is_sidecar_name(name) {
    @sidecars.push(Sidecar { relative: system.raw_name_bytes(relative), path })
  }
}

fn path_inside(top: Path, relative: Str) -> Path {
  top.inside(relative) else panic("the names from a listing or a link are valid")
}

// On some disks, a Mac keeps the attributes of a.xmp in ._a.xmp.
fn is_sidecar_name(name: Str) -> Bool {
  name.lower_ascii().ends_with(".xmp") and not name.starts_with("._")
}

// Follows links. A broken one leads to no folder, even if it's in a loop. Any other failure may
// hide one, so it's passed on.
pub fn leads_to_folder(path: Path) -> Bool {
  found = io.stat(path) catch io.Error { reason: :invalid, .. } { return false }
  found?.kind == :folder
}

// Says whether a file may be there though it wasn't found, since the way to it wasn't searched.
pub fn Folder.may_hide(self, relative: [u8]) -> Bool {
  if @unsearched.has(top_itself) or @unsearched.has(relative) { return true }
  for at, byte in relative {
    if byte == '/' and @unsearched.has(relative[..at]) { return true }
  }

  false
}
