// These tests run the real main on a simulated machine. Those of --compare are in comparing/.
import file_details
import io
import server/scenarios {
  CommandResult, check_all_or_nothing, check_concurrent, main_host, read_file, run_command,
  start_command, write_file,
}
import sim
import ./samples { sidecar_of }

const sidecar: Text = sidecar_of("<e:b>2</e:b><e:a>1</e:a>")
const canonical: Text = normalize(sidecar)

// Installs the program on a machine that has these files, each a path and its text.
pub fn with_files(files: [(Str, Str)], scene: fn()) {
  scenarios.run(main, autostart: false, files: files.map(x => (x.0, x.1.bytes)), scene)
}

fn with_inputs(scene: fn()) {
  with_files([("in.xmp", sidecar), ("bad.xmp", "\n  \u{1}")], scene)
}

test "reads a file or standard input, and prints the result" with scenarios {
  with_inputs(() => {
    expect run_command("in.xmp") == CommandResult { stdout: canonical }
    expect run_command(each("", "-"), input: sidecar) == CommandResult { stdout: canonical }
  })
}

test "a refusal names the file, line and column, and prints no result" with scenarios {
  with_inputs(() => {
    expect run_command("bad.xmp") == CommandResult {
      exit_code: 1,
      stderr: "xmpnorm: bad.xmp:2:3: XML doesn't allow the character U+0001\n",
    }

    expect run_command("", input: "\u{1}") == CommandResult {
      exit_code: 1,
      stderr: "xmpnorm: <stdin>:1:1: XML doesn't allow the character U+0001\n",
    }
  })
}

test "a refusal can't send control characters to the terminal" with scenarios {
  with_inputs(() => {
    result = run_command("", input: sidecar_of("<e:a rdf:parseType='&#10;&#x9B;'/>"))
    expect result.exit_code == 1 and result.stderr.starts_with("xmpnorm: <stdin>:3:6: ")
    expect result.stderr.lines().size == 1 and not result.stderr.contains("\u{9B}")
  })
}

test "a missing file or a wrong option exits with 2" with scenarios {
  with_inputs(() => {
    expect run_command("x")
      == CommandResult { exit_code: 2, stderr: "xmpnorm: \"x\": no such file or folder\n" }
    expect run_command("--frobnicate").exit_code == 2
    expect run_command("--help").stdout.contains("usage")
  })
}

test "a reader that goes away ends the tool with 141" with scenarios {
  with_inputs(() => {
    process = start_command("in.xmp")
    process.close_output()
    expect process.wait_for_exit(1m) == 141
  })
}

test "--output saves to a new file, or in place" with scenarios {
  with_inputs(() => {
    expect run_command("in.xmp -o out.xmp") == CommandResult {}
    expect read_file("out.xmp") == canonical and read_file("in.xmp") == sidecar
    expect run_command("in.xmp --output in.xmp") == CommandResult {}
    expect read_file("in.xmp") == canonical
  })
}

test "standard input can be saved, and an output of - is printed" with scenarios {
  with_inputs(() => {
    expect run_command("-o out.xmp", input: sidecar) == CommandResult {}
    expect read_file("out.xmp") == canonical
    expect run_command("in.xmp -o -") == CommandResult { stdout: canonical }
    expect read_file("in.xmp") == sidecar and read_file("-") is none
  })
}

test "--output given twice saves nothing, however it's spelled" with scenarios {
  first = each("-o a", "-oa", "--output a", "--output=a")
  second = each("-o a", "-ob", "--output -", "--output=b")
  with_inputs(() => {
    result = run_command("in.xmp {first} {second}")
    expect result.exit_code == 2 and result.stdout == ""
    expect result.stderr.contains("--output was given twice")
    expect read_file("a") is none and read_file("b") is none
  })
}

test "a refusal leaves the output file as it was" with scenarios {
  with_inputs(() => {
    expect run_command("bad.xmp -o in.xmp").exit_code == 1 and read_file("in.xmp") == sidecar
    expect run_command("bad.xmp -o new.xmp").exit_code == 1 and read_file("new.xmp") is none
  })
}

test "a result that can't be saved exits with 3" with scenarios {
  with_inputs(() => {
    expect run_command("in.xmp -o nowhere/out.xmp") == CommandResult {
      exit_code: 3,
      stderr: "xmpnorm: couldn't write the result: \"nowhere/out.xmp\": no such file or folder\n",
    }
  })
}

test "whatever fails during a save in place, the file is the old one or the new one"
    with scenarios {
  with_inputs(() => check_all_or_nothing("in.xmp -o in.xmp"))
}

test "whatever fails during a save to another file, that is whole or as it was" with scenarios {
  with_inputs(() => check_all_or_nothing(each("in.xmp -o new.xmp", "in.xmp -o bad.xmp")))
}

test "two runs at once act as if one ran after the other" with scenarios {
  with_inputs(() => check_concurrent("in.xmp -o in.xmp", each("in.xmp -o in.xmp", "in.xmp")))
}

// Runs the command again and again, and has `interrupt` come before each of its file operations in
// turn. Each run begins with `contents` in in.xmp. It stops once the result is in a file, since no
// program can notice a change in the instant before it renames that file.
fn interrupt_each_step(
  command: Str,
  contents: Str,
  interrupt: concurrent fn(),
  check: fn(CommandResult),
) {
  output = normalize(contents).into_bytes()
  var operation = 1
  loop {
    write_file("in.xmp", contents)
    (result, interrupted) = sim.pause_at_file_operation(
      operation,
      1m,
      () => run_command(command),
      _ => {
        if main_host().edit_disk(disk => disk.files.values().has(output)) { return false }
        interrupt()
        true
      },
    )
    if interrupted != true { break }
    check(result)
    operation += 1
  }

  expect operation > 1
}

test "a file that's saved while it's read is taken as the old one or the new one" with scenarios {
  filler = " ".repeat(each(0, 300_000))
  version = each("2", "22")
  before = sidecar_of("<e:a>1</e:a>{filler}<e:z>1</e:z>")
  after = sidecar_of("<e:a>{version}</e:a>{filler}<e:z>{version}</e:z>")
  with_inputs(() => {
    interrupt_each_step(
      "in.xmp",
      before,
      () => write_file("in.xmp", after),
      result => {
        expect result == CommandResult { stdout: normalize(before) }
          or result == CommandResult { stdout: normalize(after) }
      },
    )
  })
}

test "an edit that's saved after a run in place has read the file isn't lost" with scenarios {
  edited = sidecar_of("<e:caption>new</e:caption>")
  with_inputs(() => {
    (result, _) = sim.pause_at_file_operation(
      14,  // By now the file has been read, and the result hasn't been written.
      1m,
      () => run_command("in.xmp -o in.xmp"),
      _ => write_file("in.xmp", edited),
    )
    expect read_file("in.xmp") == edited
    expect result == CommandResult {
      exit_code: 3,
      stderr: "xmpnorm: couldn't write the result: \"in.xmp\": it has changed since it was read\n",
    }
  })
}

// Each of these rewrites in.xmp in place.
fn each_command_in_place() -> Text {
  main_host().run_function(() => file_details.make_symlink("in.xmp", "link.xmp"))
  each("in.xmp -o in.xmp", "./in.xmp -o in.xmp", "link.xmp -o in.xmp", "in.xmp -o link.xmp")
}

test "whenever an edit is saved during a run in place, it's normalized or left alone"
    with scenarios {
  edited = sidecar_of(each("<e:b>3</e:b><e:a>1</e:a>", "<e:caption>new</e:caption>", ""))
  is_renamed = each(false, true)
  with_inputs(() => {
    interrupt_each_step(
      each_command_in_place(),
      sidecar,
      () => if is_renamed {
        write_file("next.xmp", edited)
        main_host().run_function(() => io.rename("next.xmp", "in.xmp"))
      } else {
        write_file("in.xmp", edited)
      },
      result => if result == CommandResult {} {
        expect read_file("in.xmp") == normalize(edited)
      } else {
        expect result.exit_code == 3 and result.stderr.contains("changed")
        expect read_file("in.xmp") == edited
      },
    )
  })
}

test "a file that's removed during a run in place isn't brought back" with scenarios {
  with_inputs(() => {
    interrupt_each_step(
      each_command_in_place(),
      sidecar,
      () => main_host().run_function(() => io.remove("in.xmp")),
      result => {
        expect read_file("in.xmp") is none
        expect (result.exit_code == 2 and result.stderr.contains("no such file"))
          or (result.exit_code == 3 and result.stderr.contains("changed"))
      },
    )
  })
}
