import system { FakeDisk }

with Fs, Disk, FileInfo, FileControl = FakeDisk.new()

test "a top folder that can't be listed may hide any file" {
  Fs.files["top/a.xmp"] = []
  expect not search("top").may_hide("box/b.xmp")
  Fs.denied = ["top"]
  folder = search("top")
  expect folder.sidecars.is_empty() and folder.may_hide("a.xmp") and folder.may_hide("box/b.xmp")
}

test "an unreadable subfolder hides only what's in it" {
  Fs.files["top/a/box/1.xmp"] = []
  Fs.files["top/a/z.xmp"] = []
  Fs.denied = ["top/a/box"]
  folder = search("top")
  expect folder.sidecars is [only] and only.relative == "a/z.xmp".bytes
  expect folder.may_hide("a/box/2.xmp") and folder.may_hide("a/box/c/2.xmp")
  expect not folder.may_hide(each("a/box.xmp", "a/box2/1.xmp", "box/1.xmp"))
}
