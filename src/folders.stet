// Finds the sidecars in a folder, at any depth.
import file_details
import io
import system

// `relative` is the path below the folder. It's in bytes, since it may not be UTF-8.
pub data Sidecar { relative: List<u8>, path: Path }

pub type Folder {
  top: Path,
  pub readonly sidecars: List<Sidecar> = [],  // These are sorted by `relative`.
  // A message for each relative path that wasn't searched. The top folder's path is empty.
  pub readonly unreadable: Map<List<u8>, Text> = Map(),
}

type UnfollowedLink { path: Path, reason: Text }

UnfollowedLink is Shown {
  fn text(self) -> Text { "\"{@path.display()}\": {@reason}" }
}

const max_links = 40  // The system takes a longer chain for a loop.

pub fn search(top: Path) -> Folder {
  var folder = Folder { top }
  folder.add_contents(top, "") catch e { folder.unreadable[List<u8>()] = "{e}" }
  folder.sidecars.sort_by(sidecar => sidecar.relative[..])
  folder
}

// Careful: io.walk would give up on a whole folder for one entry that it can't look up.
fn Folder.add_contents(edit self, parent: Path, prefix: Str) {
  for name in io.list_names(parent) {
    relative = prefix + name
    @add_entry(name, relative) catch e { @unreadable[system.raw_name_bytes(relative)] = "{e}" }
  }
}

fn Folder.add_entry(edit self, name: Str, relative: Str) {
  confined = @top.inside(relative) else panic("a name from a listing is valid")
  path = confined.any_links()
  kind = file_details.metadata(path, follow: false)?.kind

  // `any_links` has no effect on a path such as ..\a.xmp, which on Windows could climb out.
  if kind == :link and path.encoded() == confined.encoded() and leads_out(@top, relative) {
    fail UnfollowedLink {
      path,
      reason: "it's a link out of the compared folder, which wasn't followed"
        + " because its path has .. next to a backslash",
    }
  }

  if kind == :link and leads_to_folder(path) {
    fail UnfollowedLink { path, reason: "it's a link to a folder, which wasn't followed" }
  }

  if kind == :folder {
    @add_contents(path, "{relative}/")
  } else if is_sidecar_name(name) {
    @sidecars.push(Sidecar { relative: system.raw_name_bytes(relative), path })
  }
}

// On some disks, a Mac keeps the attributes of a.xmp in ._a.xmp.
fn is_sidecar_name(name: Str) -> Bool {
  name.lower_ascii().ends_with(".xmp") and not name.starts_with("._")
}

// Says whether following the links in `relative` would leave `top` at any step. Careful: finding
// out by trying, even with `resolve_inside`, makes the runtime print advice for a programmer.
fn leads_out(top: Path, relative: Str) -> Bool {
  var entered = List<Text>(), ahead = names_in(relative), links = 0
  while links <= max_links and not ahead.is_empty() {
    name = ahead.remove(0)
    if name == ".." {
      if entered.pop() is none { return true }
      continue
    }

    entered.push(name)
    path = top.inside(entered.join("/")) else panic("a link's names are valid")
    found = file_details.metadata(path, follow: false) catch io.Error { reason: :invalid, .. } {
      break  // The name is too long, so the link is broken.
    }

    if found?.kind == :folder { continue }
    if found?.kind != :link { break }

    links += 1
    target = system.decode_file_name(file_details.link_target(path))
    if target.starts_with("/") {
      entered.clear()
      ahead = (names_below(top, target) else return true) + ahead
    } else {
      _ = entered.pop()
      ahead = names_in(target) + ahead
    }
  }

  false
}

// The runtime lets an absolute link begin with `top`'s real path, or with the one that was given.
fn names_below(top: Path, target: Str) -> List<Text>? {
  names = names_in(target)
  for spelling in [io.real_path(top), top.display()] {
    start = names_in(spelling)
    if spelling.starts_with("/") and names.first_items(start.size) == start {
      return names[start.size..]
    }
  }

  none
}

fn names_in(path: Str) -> List<Text> {
  path.split('/').filter(name => name is not "" | ".").map(name => "{name}")
}

// A broken link doesn't, even if it's in a loop. Any other failure may hide one, so it's passed on.
fn leads_to_folder(link: Path) -> Bool {
  found = io.stat(link) catch io.Error { reason: :invalid, .. } { return false }
  found?.kind == :folder
}

// Follows links. What can't be looked up counts as a file, so that reading it reports the reason.
pub fn is_folder(path: Path) -> Bool {
  found = io.stat(path) catch _ { return false }
  found?.kind == :folder
}

// Says whether a file may be there though it wasn't found, since the way to it is unreadable.
pub fn Folder.may_hide(self, relative: [u8]) -> Bool {
  if @unreadable.has(relative[..0]) or @unreadable.has(relative) { return true }
  for at, byte in relative {
    if byte == '/' and @unreadable.has(relative[..at]) { return true }
  }

  false
}
