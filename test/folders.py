#!/usr/bin/env python3
"""Compares folders on a real disk, with links, pipes, devices and odd names in them."""
import os

from plumbing import run, write_source


def snapshot():
    paths = [f"{at}/{name}" for at, folders, files in os.walk(".") for name in folders + files]
    return {path: os.lstat(path).st_ctime_ns for path in paths}


def check(old, new, code, output, unreadable=()):
    before = snapshot()
    result = run(old, "--compare", new)
    assert (result.returncode, result.stdout) == (code, output), result
    errors = result.stderr.decode().splitlines()
    assert len(errors) == len(unreadable), result
    assert all(path in error for path, error in zip(unreadable, errors)), result
    assert snapshot() == before


def changed(name):
    return b"changed: " + name + b'\n- dc:source = "1"\n+ dc:source = "2"\n'


# Links to files are followed, even out of the folder. Links to folders aren't, except at the top.
for name in ["absolute", "inner", "outer", "box/a"]:
    write_source(f"links/old/{name}.xmp", 1)
write_source("links/elsewhere/a.xmp", 2)
write_source("links/new/target.txt", 2)
os.symlink(os.path.abspath("links/elsewhere/a.xmp"), "links/new/absolute.xmp")
os.symlink("target.txt", "links/new/inner.xmp")
os.symlink("../elsewhere/a.xmp", "links/new/outer.xmp")
os.symlink("../elsewhere", "links/new/box")
os.symlink(".", "links/new/circle.xmp")
os.symlink("new", "links/top")
expected = changed(b"absolute.xmp") + changed(b"inner.xmp") + changed(b"outer.xmp")
for new in ["links/new", "links/top", "./links/old/../new/.", os.path.abspath("links/new")]:
    top = new.removesuffix("/.")
    check("links/old", new, 2, expected, [f"{top}/box", f"{top}/circle.xmp"])

# With .. next to a backslash in its path, a link is followed only inside the compared folder.
limit = (
    "it's a link out of the compared folder,"
    " which wasn't followed because its path has .. next to a backslash"
)
for case, name in enumerate(["..\\a.xmp", "etc..\\b/a.xmp"]):
    old, new, alias = (f"dots{case}/{each}" for each in ["old", "new", "alias"])
    link, up = f"{old}/{name}", "../" * name.count("/")
    write_source(f"{new}/{name}", 1)
    write_source(f"{os.path.dirname(link)}/near.txt", 1)
    write_source(f"{old}/t.txt", 1)
    write_source(f"dots{case}/t.txt", 1)
    os.symlink("old", alias)
    for top, target in [
        (old, "near.txt"),
        (old, f"{up}t.txt"),
        (alias, f"{os.path.abspath(old)}/t.txt"),
        (os.path.abspath(alias), f"{os.path.abspath(alias)}/t.txt"),
    ]:
        os.symlink(target, link)
        check(top, new, 0, b"")
        os.remove(link)
    os.symlink(f"{up}../t.txt", link)
    check(old, new, 2, b"", [f'"{link}": {limit}'])
    check(link, f"{new}/{name}", 0, b"")

# A broken link, a pipe or a device is unreadable if it's paired, and otherwise isn't read.
for name in ["broken", "device", "loop", "pipe", "z"]:
    write_source(f"odd/old/{name}.xmp", 1)
write_source("odd/new/z.xmp", 2)
os.symlink("nowhere", "odd/new/broken.xmp")
os.symlink(os.devnull, "odd/new/device.xmp")
os.symlink("loop.xmp", "odd/new/loop.xmp")
os.mkfifo("odd/new/pipe.xmp")
os.symlink("nowhere", "odd/new/single.xmp")
os.symlink("n" * 300, "odd/new/..\\long.txt")
unreadable = ["odd/new/broken.xmp", "odd/new/device.xmp", "odd/new/loop.xmp", "odd/new/pipe.xmp"]
check("odd/old", "odd/new", 2, b"only in new: single.xmp\n" + changed(b"z.xmp"), unreadable)

# Each name is escaped, and goes in the order of its own bytes.
names = [
    (b'\t\n\x1b"\\.xmp', rb'\t\n\u001b\"\\.xmp'),
    (b"..\\a.xmp", rb"..\\a.xmp"),
    (b".xmp", b".xmp"),
    (b"a.xMp", b"a.xMp"),
    (b"b.xmp/c.xmp", b"b.xmp/c.xmp"),
    (b"\x9b.xmp", rb"\x9b.xmp"),
    (b"\xc2\x9b.xmp", rb"\u009b.xmp"),
    ("\U0010fe9b.xmp".encode(),) * 2,
    (b"\xff/a.xmp", rb"\xff/a.xmp"),
]
for name, _ in names:
    write_source(b"names/old/" + name, 1)
    write_source(b"names/new/" + name, 2)
os.mkdir("empty")
check("names/old", "names/new", 4, b"".join(changed(shown) for _, shown in names))
check("empty", "names/new", 4, b"".join(b"only in new: %s\n" % shown for _, shown in names))
check("empty", "empty", 0, b"")

# A report that can't be written outranks an unreadable file, and an empty one can't fail.
if os.access("/dev/full", os.W_OK):
    for new, code in [("odd/new", 3), ("empty", 3), ("odd/old", 0)]:
        with open("/dev/full", "w") as full:
            result = run("odd/old", "--compare", new, stdout=full)
        assert result.returncode == code, result
