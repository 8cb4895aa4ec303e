// A rare case of the search: a link whose path has .. next to a backslash, such as ..\a.xmp. On
// Windows that path could climb out of its folder, so the runtime only follows the link while it
// stays inside. To lift that limit, the program would need `system.any_path`.
part of folders

const max_links = 40  // The system takes a longer chain for a loop.

// `lifted` is `inside.any_links()`, which is the same path if the runtime keeps it in its folder.
fn is_confined(inside: Path, lifted: Path) -> Bool { lifted.encoded() == inside.encoded() }

// Fails for a confined link that the runtime wouldn't follow to its end, which may be a folder.
fn check_stays_inside(top: Path, relative: Str) {
  if leads_out(top, relative) {
    fail UnfollowedLink {
      path: path_inside(top, relative),
      reason: "it's a link out of the compared folder, which wasn't followed"
        + " because its path has .. next to a backslash",
    }
  }
}

// Says whether following the links in `relative` would leave `top` at any step. Careful: finding
// out by trying, even with `resolve_inside`, makes the runtime print advice for a programmer.
fn leads_out(top: Path, relative: Str) -> Bool {
  var entered = List<Text>(), ahead = names_in(relative), links = 0
  while links <= max_links and not ahead.is_empty() {
    name = ahead.remove(0)
    if name == ".." {
      if entered.pop() is none { return true }
      continue
    }

    entered.push(name)
    path = path_inside(top, entered.join("/"))
    found = file_details.metadata(path, follow: false) catch io.Error { reason: :invalid, .. } {
      break  // The name is too long, so the link is broken.
    }

    if found?.kind == :folder { continue }
    if found?.kind != :link { break }

    links += 1
    target = system.decode_file_name(file_details.link_target(path))
    if target.starts_with("/") {
      entered.clear()
      ahead = (names_below(top, target) else return true) + ahead
    } else {
      _ = entered.pop()
      ahead = names_in(target) + ahead
    }
  }

  false
}

// The runtime lets an absolute link begin with `top`'s real path, or with the one that was given.
fn names_below(top: Path, target: Str) -> List<Text>? {
  names = names_in(target)
  for spelling in [io.real_path(top), top.display()] {
    start = names_in(spelling)
    if spelling.starts_with("/") and names.first_items(start.size) == start {
      return names[start.size..]
    }
  }

  none
}

fn names_in(path: Str) -> List<Text> {
  path.split('/').filter(name => name is not "" | ".").map(name => "{name}")
}
