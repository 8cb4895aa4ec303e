// Finds the sidecars in a folder, at any depth.
import file_details
import io
import system

// `relative` is the path below the folder. It's in bytes, since it may not be UTF-8.
pub data Sidecar { relative: List<u8>, path: Path }

pub type Folder {
  pub readonly sidecars: List<Sidecar> = [],  // These are sorted by `relative`.
  // A message for each relative path that wasn't searched. The top folder's path is empty.
  pub readonly unreadable: Map<List<u8>, Text> = Map(),
}

type UnfollowedLink { path: Path, reason: Text }

UnfollowedLink is Shown {
  fn text(self) -> Text { "\"{@path.display()}\": {@reason}" }
}

pub fn search(top: Path) -> Folder {
  var folder = Folder {}
  folder.add_contents(top, "") catch e { folder.unreadable[List<u8>()] = "{e}" }
  folder.sidecars.sort_by(sidecar => sidecar.relative[..])
  folder
}

// Careful: io.walk would give up on a whole folder for one entry that it can't look up.
fn Folder.add_contents(edit self, parent: Path, prefix: Str) {
  for name in io.list_names(parent) {
    relative = prefix + name
    @add_entry(parent, name, relative) catch e {
      @unreadable[system.raw_name_bytes(relative)] = "{e}"
    }
  }
}

fn Folder.add_entry(edit self, parent: Path, name: Str, relative: Str) {
  path = (parent.inside(name) else panic("a name from a listing is valid")).any_links()
  kind = file_details.metadata(path, follow: false)?.kind
  if kind == :link and leads_to_folder(path) {
    fail UnfollowedLink { path, reason: "it's a link to a folder, which wasn't followed" }
  }

  if kind == :folder {
    @add_contents(path, "{relative}/")
  } else if is_sidecar_name(name) {
    @sidecars.push(Sidecar { relative: system.raw_name_bytes(relative), path })
  }
}

// On some disks, a Mac keeps the attributes of a.xmp in ._a.xmp.
fn is_sidecar_name(name: Str) -> Bool {
  name.lower_ascii().ends_with(".xmp") and not name.starts_with("._")
}

// A broken link doesn't, even if it's in a loop. Any other failure may hide one, so it's passed on.
fn leads_to_folder(link: Path) -> Bool {
  found = io.stat(link) catch io.Error { reason: :invalid, .. } { return false }
  found?.kind == :folder
}

// Follows links. What can't be looked up counts as a file, so that reading it reports the reason.
pub fn is_folder(path: Path) -> Bool {
  found = io.stat(path) catch _ { return false }
  found?.kind == :folder
}

// Says whether a file may be there though it wasn't found, since the way to it is unreadable.
pub fn Folder.may_hide(self, relative: [u8]) -> Bool {
  if @unreadable.has(relative[..0]) or @unreadable.has(relative) { return true }
  for at, byte in relative {
    if byte == '/' and @unreadable.has(relative[..at]) { return true }
  }

  false
}
