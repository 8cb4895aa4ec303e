// Comparing two folders: which files pair, and what happens when some can't be read.
import server/scenarios { CommandResult, main_host, run_command }
import ../main { with_files }
import ../samples { portrait_of }
import ./helpers {
  album_3, album_4, album_lines, denied_message, expect_misuse, rdf_id_message, refused,
}

// This is how the ._ files that a Mac leaves begin.
const apple_double = "\u{0}\u{5}\u{16}\u{7}\u{0}\u{2}\u{0}\u{0}Mac OS X        "

fn with_boxes(denied: [Text], scene: fn()) {
  files: List<(Str, Str)> = [
    ("a/box/1.xmp", album_3),
    ("a/box2/1.xmp", album_3),
    ("a/z.xmp", album_3),
    ("b/box/1.xmp", album_3),
    ("b/z.xmp", album_4),
  ]
  with_files(files, () => {
    main_host().edit_disk(disk => { disk.denied = denied })
    scene()
  })
}

test "folders pair their sidecars by path, in byte order, and read no unpaired one" with scenarios {
  respelled = portrait_of("", `xmlns:d="http://purl.org/dc/elements/1.1/" d:source="Album 3"`)
  files: List<(Str, Str)> = [
    ("before/a.xmp", album_3),
    ("after/a.xmp", respelled),
    ("before/box/p.tif.XMP", album_3),
    ("after/box/p.tif.XMP", album_4),
    ("before/box-2.xmp", "not XML"),
    ("after/box2/q.xmp", album_3),
    ("after/Z.xmp", album_3),
    ("before/notes.txt", "one"),
    ("after/notes.txt", "two"),
  ]
  with_files(files, () => {
    expect run_command("before --compare after") == CommandResult {
      exit_code: 4,
      stdout: "only in new: Z.xmp\nonly in old: box-2.xmp\n"
        + "changed: box/p.tif.XMP\n{album_lines}only in new: box2/q.xmp\n",
    }

    expect run_command("after --compare after") == CommandResult {}
  })
}

test "a subfolder doesn't pair with a file of its name, and a path is escaped" with scenarios {
  files: List<(Str, Str)> = [
    ("old/box.xmp/a.xmp", album_3),
    ("new/box.xmp", album_3),
    (`old/etc..\b/a.xmp`, album_3),
    (`new/etc..\b/a.xmp`, album_4),
  ]
  with_files(files, () => {
    expect run_command("old --compare new") == CommandResult {
      exit_code: 4,
      stdout: "only in new: box.xmp\nonly in old: box.xmp/a.xmp\n"
        + "changed: etc..\\\\b/a.xmp\n{album_lines}",
    }
  })
}

test "a file whose name begins with ._ is skipped, whatever it holds" with scenarios {
  files: List<(Str, Str)> = [
    ("old/a.xmp", album_3),
    ("new/a.xmp", album_3),
    ("old/._a.xmp", apple_double),
    ("new/._a.xmp", apple_double),
    ("new/s/._b.XMP", apple_double),
    ("old/._c.xmp", album_3),
    ("new/._c.xmp", album_4),
  ]
  with_files(files, () => { expect run_command("old --compare new") == CommandResult {} })
}

test "a folder whose name begins with ._ is searched, and other dots hide nothing" with scenarios {
  files: List<(Str, Str)> = [
    ("old/._s/a.xmp", album_3),
    ("new/._s/a.xmp", album_4),
    ("old/._s/._a.xmp", apple_double),
    ("new/._s/._a.xmp", apple_double),
    ("old/.b.xmp", album_3),
    ("new/c._d.xmp", album_3),
  ]
  with_files(files, () => {
    expect run_command("old --compare new") == CommandResult {
      exit_code: 4,
      stdout: "changed: ._s/a.xmp\n{album_lines}only in old: .b.xmp\nonly in new: c._d.xmp\n",
    }
  })
}

test "a ._ file that's named on the command line is read" with scenarios {
  with_files([("._t.xmp", album_3), ("._u.xmp", album_4)], () => {
    expect run_command("._t.xmp --compare ._u.xmp --ignore dc:title --ignore dc:title")
      == CommandResult { exit_code: 4, stdout: album_lines }
  })
}

test "the other pairs are still compared after a refusal, which sets the exit code" with scenarios {
  blank = portrait_of("<dc:source/>", `dc:format="image/tiff"`)
  files: List<(Str, Str)> = [
    ("before/a.xmp", album_3),
    ("after/a.xmp", refused),
    ("before/b.xmp", album_3),
    ("after/b.xmp", blank),
  ]
  with_files(files, () => {
    expect run_command("before --compare {each("after", "after/")} --ignore dc:format")
      == CommandResult {
        exit_code: 1,
        stdout: "changed: b.xmp\n- dc:source = \"Album 3\"\n+ dc:source = \"\"\n",
        stderr: rdf_id_message("after/a.xmp"),
      }
  })
}

test "an unreadable file or folder is reported, and the rest is compared" with scenarios {
  denied = each("a/box", "b/box", "a/box/1.xmp", "b/box/1.xmp")
  with_boxes([denied], () => {
    expect run_command("a --compare b") == CommandResult {
      exit_code: 2,
      stdout: "only in old: box2/1.xmp\nchanged: z.xmp\n{album_lines}",
      stderr: denied_message(denied),
    }
  })
}

test "nothing is called missing from an unreadable top folder" with scenarios {
  denied = each("a", "b")
  with_boxes([denied], () => {
    expect run_command("a --compare b")
      == CommandResult { exit_code: 2, stderr: denied_message(denied) }
  })
}

test "a folder against a file compares nothing" with scenarios {
  with_boxes([], () => {
    command = each("a --compare b/z.xmp", "a/z.xmp --compare b", "--compare b", "a --compare -")
    expect_misuse(command, "a folder can't be compared with the file")
    expect_misuse(each("a --compare c", "c --compare a"), "\"c\": no such file or folder")
  })
}

test "a file isn't compared with the one of its name in a folder" with scenarios {
  with_files([("old/a.xmp", album_3), ("new/a.xmp", album_3)], () => {
    expect run_command("old --compare new/a.xmp") == CommandResult {
      exit_code: 2,
      stderr: "xmpnorm: a folder can't be compared with the file new/a.xmp (see --help)\n",
    }
  })
}
