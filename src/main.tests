// These tests run the real main on a simulated machine.
import server/scenarios { CommandResult, run_command, start_command }
import ./samples { sidecar_of }

const sidecar: Text = sidecar_of("<e:b>2</e:b><e:a>1</e:a>")
const canonical: Text = normalize(sidecar)

fn with_tool(scene: fn()) {
  files = [("in.xmp", sidecar), ("bad.xmp", "\n  \u{1}")]
  scenarios.run(main, autostart: false, files: files.map(x => (x.0, x.1.bytes)), scene)
}

test "reads a file or standard input, and prints the result" with scenarios {
  with_tool(() => {
    expect run_command("in.xmp") == CommandResult { stdout: canonical }
    expect run_command(each("", "-"), input: sidecar) == CommandResult { stdout: canonical }
  })
}

test "a refusal names the file, line and column, and prints no result" with scenarios {
  with_tool(() => {
    expect run_command("bad.xmp") == CommandResult {
      exit_code: 1,
      stderr: "xmpnorm: bad.xmp:2:3: XML doesn't allow the character U+0001\n",
    }

    expect run_command("", input: "\u{1}") == CommandResult {
      exit_code: 1,
      stderr: "xmpnorm: <stdin>:1:1: XML doesn't allow the character U+0001\n",
    }
  })
}

test "a missing file or a wrong option exits with 2" with scenarios {
  with_tool(() => {
    expect run_command("x")
      == CommandResult { exit_code: 2, stderr: "xmpnorm: \"x\": no such file or folder\n" }
    expect run_command("--frobnicate").exit_code == 2
    expect run_command("--help").stdout.contains("usage")
  })
}

test "a reader that goes away ends the tool with 141" with scenarios {
  with_tool(() => {
    process = start_command("in.xmp")
    process.close_output()
    expect process.wait_for_exit(1m) == 141
  })
}
