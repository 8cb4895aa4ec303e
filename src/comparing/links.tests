// Symbolic links inside the folders that are compared. test/folders.py tries more on a real disk.
import file_details
import server/scenarios { CommandResult, main_host, run_command }
import ../main { with_files }
import ./helpers { album_3, album_4, album_lines, denied_message }

// Each link is its path and its target.
fn with_links(files: [(Str, Str)], links: [(Path, Path)], scene: fn()) {
  with_files(files, () => {
    for (at, target) in links {
      main_host().run_function(() => file_details.make_symlink(target, at))
    }

    scene()
  })
}

fn folder_link_message(path: Str) -> Text {
  "xmpnorm: \"{path}\": it's a link to a folder, which wasn't followed\n"
}

test "linked subfolders are reported, and the other pairs are compared" with scenarios {
  (last, lines) = each((album_3, ""), (album_4, "changed: z.xmp\n{album_lines}"))
  files: List<(Str, Str)> = [
    ("3/a.xmp", album_3),
    ("4/a.xmp", album_4),
    ("old/z.xmp", album_3),
    ("new/z.xmp", last),
  ]
  with_links(files, [("old/s", "../3"), ("new/s", "../4")], () => {
    expect run_command("old --compare new") == CommandResult {
      exit_code: 2,
      stdout: lines,
      stderr: folder_link_message("old/s") + folder_link_message("new/s"),
    }
  })
}

test "nothing is called missing from a linked subfolder" with scenarios {
  files: List<(Str, Str)> = [("3/a.xmp", album_3), ("old/notes", ""), ("new/s/a.xmp", album_3)]
  with_links(files, [("old/s", "../3")], () => {
    expect run_command(each("old --compare new", "new --compare old"))
      == CommandResult { exit_code: 2, stderr: folder_link_message("old/s") }
  })
}

test "a link into a closed folder is reported, since it may lead to a folder" with scenarios {
  files: List<(Str, Str)> = [("closed/s/a.xmp", album_3), ("old/notes", ""), ("new/notes", "")]
  with_links(files, [("old/s", "../closed/s")], () => {
    main_host().run_function(() => file_details.chmod("closed", 0))
    expect run_command("old --compare new")
      == CommandResult { exit_code: 2, stderr: denied_message("old/s") }
  })
}
