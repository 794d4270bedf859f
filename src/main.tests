// These tests run the real main on a simulated machine.
import exec
import tasks
import server/scenarios { CommandResult, run_command, start_command, write_file }
import ./descriptor
import ./samples

// Plays the parsers under test. The one named "correct" has no bugs.
fn parser(name: Str) -> u8 {
  bytes = io.read_stdin() catch e { panic("{e}") }
  label = descriptor.label(bytes)
  match (name, label) {
    ("lenient", :wrong_length) => 0
    ("strict", _) => 65
    ("buggy", :bad_utf8) => 70
    ("buggy", :too_deep) => {
      _ = tasks.sleep(24h)
      0
    }
    (_, :valid) => 0
    else => 65
  }
}

fn with_tool(scene: fn()) {
  scenarios.run(main, autostart: false, other_programs: parser, scene)
}

test "generate writes a case's bytes" with scenarios {
  with_tool(() => {
    process = start_command("generate 18446744073709551615 3")
    expect process.wait_for_exit(1m) == 0
    expect process.stdout_bytes() == generator.generate(u64.max_value(), 3).bytes
  })
}

test "a number that is out of range is refused" with scenarios {
  with_tool(() => {
    for arguments in ["generate 1 0", "generate -1 1", "generate 18446744073709551616 1"] {
      expect run_command(arguments).exit_code == 2
    }
  })
}

test "replay says whether the parser did right" with scenarios {
  with_tool(() => {
    write_file("good", samples.keyboard())
    write_file("cut", samples.keyboard()[..9])
    write_file("deep", samples.device([samples.nested(8, samples.endpoint())]))
    expect run_command("replay good --parser correct")
      == CommandResult { stdout: "passed: configured a valid descriptor\n" }
    expect run_command("replay good --parser strict")
      == CommandResult { exit_code: 1, stdout: "FAILED: rejected a valid descriptor\n" }
    expect run_command("replay cut --parser correct").exit_code == 0
    expect run_command("replay cut --parser lenient").stdout
      == "FAILED: configured a descriptor whose declared length isn't its byte count\n"
    expect run_command("replay deep --parser buggy --address 127").stdout
      == "FAILED: hung on a descriptor whose records nest too deeply\n"
  })
}

test "a missing file or parser isn't a finding" with scenarios {
  with_tool(() => {
    expect run_command("replay x --parser correct")
      == CommandResult { exit_code: 2, stderr: "busfuzz: \"x\": no such file or folder\n" }

    write_file("x", "")
    Exec.only_scripts = true
    expect run_command("replay x --parser correct") == CommandResult {
      exit_code: 2,
      stderr: "busfuzz: can't run the parser: no such file or folder\n",
    }
  })
}
