#!/usr/bin/env python3
"""Draws two trees of files, folders and links, and checks --compare against README.md's rules.

The model asks the system what each name is and where it leads.
"""
import os
import random
from collections import Counter

from plumbing import read_source, rounds_or, run, write_source

NAMES = ["a.xmp", "b.XMP", "s", "s2", "._a.xmp", "._s", ".a.xmp", "_a._.xmp"]
NAMES += ["..\\a.xmp", "a\\..xmp", "etc..\\b", "s.. \\b", "a..b\\.xmp"]
TARGETS = NAMES + [".", "..", "nowhere", "s/a.xmp", "../a.xmp", "s/../a.xmp", "a.xmp/s"]
TARGETS += ["../..", "../../a.xmp", "nowhere/../../a.xmp", ".//a.xmp"]


def fill(folder, pick, place=""):
    os.mkdir(folder)
    outside = [os.path.abspath(path) for path in ["outside", "outside/a.xmp", "outside/nowhere"]]
    targets = TARGETS + outside + [os.path.relpath(path, folder) for path in outside]
    targets += [os.path.abspath(f"{folder}/{name}") for name in ["", "a.xmp", "s"]]
    kinds = [None] * len(NAMES) + ["file"] * 3 + ["link"] + ["folder"] * (place.count("/") < 2)
    for name in NAMES:
        path, kind = f"{folder}/{name}", pick(place + name, kinds)
        if kind == "file":
            write_source(path, pick(f"{place}{name} value", "12"))
        elif kind == "link":
            os.symlink(pick(f"{place}{name} target", targets), path)
        elif kind == "folder":
            fill(path, pick, f"{place}{name}/")


def steps(top, path, links=()):
    """Yields the real path of each place that following a link passes through."""
    if os.path.islink(path) and path not in links:
        target = os.readlink(path)
        at = os.path.dirname(path)
        if os.path.isabs(target):
            at = top if f"{target}/".startswith(f"{top}/") else "/"
            target = target.removeprefix(at)
        for name in target.split("/"):
            if os.path.isdir(at):
                at = os.path.join(os.path.realpath(at), name)
                yield from steps(top, at, (*links, path))
    else:
        yield os.path.normpath(path)


def is_over_limit(top, link):
    top, squeezed = os.path.realpath(top), link.replace(" ", "")
    is_odd = "..\\" in squeezed or "\\.." in squeezed
    return is_odd and any(os.path.commonpath([top, step]) != top for step in steps(top, link))


def search(top, errors):
    """Returns the relative paths of the sidecars, and of what wasn't searched."""
    sidecars, unsearched = set(), set()
    for folder, subfolders, files in os.walk(top):
        for name in subfolders + files:
            path = f"{folder}/{name}"
            if os.path.islink(path) and is_over_limit(top, path):
                errors[path] = "wasn't followed because its path has .. next to a backslash"
                unsearched.add(os.path.relpath(path, top))
            elif os.path.islink(path) and os.path.isdir(path):
                errors[path] = "a link to a folder, which wasn't followed"
                unsearched.add(os.path.relpath(path, top))
            elif name in files and name.lower().endswith(".xmp") and name[:2] != "._":
                sidecars.add(os.path.relpath(path, top))
    return sidecars, unsearched


def expected(old, new):
    """Returns the report, and some words of the message for each path that's unreadable."""
    report, errors = "", {}
    (olds, old_unsearched), (news, new_unsearched) = search(old, errors), search(new, errors)
    for relative in sorted(olds | news):
        paths = [f"{old}/{relative}", f"{new}/{relative}"]
        if any(f"{relative}/".startswith(f"{each}/") for each in old_unsearched | new_unsearched):
            continue
        if relative not in olds & news:
            report += f"only in {'old' if relative in olds else 'new'}: {relative}\n"
        elif not all(map(os.path.exists, paths)):
            errors.update({path: "" for path in paths if not os.path.exists(path)})
        elif read_source(paths[0]) != read_source(paths[1]):
            report += f"changed: {relative}\n"
            report += '- dc:source = "%s"\n+ dc:source = "%s"\n' % tuple(map(read_source, paths))
    return report.replace("\\", "\\\\"), errors


def check(seed):
    edits = random.Random(seed)

    def pick(place, choices):
        is_edited = edits.random() < 0.05
        return (edits if is_edited else random.Random(f"{seed} {place}")).choice(choices)

    old, new = f"old{seed}", f"new{seed}"
    fill(old, pick)
    fill(new, pick)
    report, errors = expected(old, new)
    result = run(old, "--compare", new)
    assert result.returncode == (2 if errors else 4 if report else 0), (result, report, errors)
    assert result.stdout.decode() == report, (result, report)
    # The library escapes a backslash.
    lines = result.stderr.decode().replace("\\x5c", "\\").splitlines()
    messages = [line.removeprefix('xmpnorm: "').split('": ') for line in lines]
    assert sorted(message[0] for message in messages) == sorted(errors), (result, errors)
    assert all(errors[path] in reason for path, reason in messages), (result, errors)
    return result.returncode


write_source("outside/a.xmp", 1)
rounds = rounds_or(1000)
codes = Counter(check(seed) for seed in range(rounds))
assert all(codes[code] > rounds // 50 for code in (0, 2, 4)), codes
