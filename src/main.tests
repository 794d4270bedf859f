// These tests run the real main on a simulated machine.
import exec
import tasks
import server/scenarios { CommandResult, run_command, start_command, write_file }
import ./descriptor
import ./samples

// Plays the parsers under test. The one named "correct" has no bugs.
fn parser(name: Str) -> u8 {
  bytes = io.read_stdin() catch e { panic("{e}") }
  label = descriptor.label(bytes)
  match (name, label) {
    ("lenient", :wrong_length) => 0
    ("strict", _) => 65
    ("buggy", :bad_utf8) => 70
    ("buggy", :too_deep) => {
      _ = tasks.sleep(24h)
      0
    }
    (_, :valid) => 0
    else => 65
  }
}

fn with_tool(scene: fn()) {
  scenarios.run(main, autostart: false, other_programs: parser, scene)
}

test "generate writes a case's bytes" with scenarios {
  with_tool(() => {
    process = start_command("generate 18446744073709551615 3")
    expect process.wait_for_exit(1m) == 0
    expect process.stdout_bytes() == generator.generate(u64.max_value(), 3).bytes
  })
}

test "a number that is out of range is refused" with scenarios {
  with_tool(() => {
    for arguments in ["generate 1 0", "generate -1 1", "generate 18446744073709551616 1"] {
      expect run_command(arguments).exit_code == 2
    }

    for option in ["--cases 0", "--jobs 0", "--addresses 0", "--addresses 128", "--timeout 0s"] {
      expect run_command("run --parser correct {option}").exit_code == 2
    }
  })
}

test "replay says whether the parser did right" with scenarios {
  with_tool(() => {
    write_file("good", samples.keyboard())
    write_file("cut", samples.keyboard()[..9])
    write_file("deep", samples.device([samples.nested(8, samples.endpoint())]))
    expect run_command("replay good --parser correct")
      == CommandResult { stdout: "passed: configured a valid descriptor\n" }
    expect run_command("replay good --parser strict")
      == CommandResult { exit_code: 1, stdout: "FAILED: rejected a valid descriptor\n" }
    expect run_command("replay cut --parser correct").exit_code == 0
    expect run_command("replay cut --parser lenient").stdout
      == "FAILED: configured a descriptor whose declared length isn't its byte count\n"
    expect run_command("replay deep --parser buggy --address 127").stdout
      == "FAILED: hung on a descriptor whose records nest too deeply\n"
  })
}

test "a missing file or parser isn't a finding" with scenarios {
  with_tool(() => {
    expect run_command("replay x --parser correct")
      == CommandResult { exit_code: 2, stderr: "busfuzz: \"x\": no such file or folder\n" }

    write_file("x", "")
    Exec.only_scripts = true
    expect run_command("replay x --parser correct") == CommandResult {
      exit_code: 2,
      stderr: "busfuzz: can't run the parser: no such file or folder\n",
    }
  })
}

fn count_labeled(label: descriptor.Label, seed: u64, cases: Size) -> Int {
  List.filled_by(cases, at => generator.generate(seed, at + 1)).count(case => case.label == label)
}

test "a correct parser has no findings, even with more good devices than addresses" with scenarios {
  with_tool(() => {
    valid = count_labeled(:valid, 1, 60)
    result = run_command("run --parser correct --seed 1 --cases 60 --addresses 3")
    expect result.exit_code == 0 and valid > 3
    [seed, tried, findings, addresses, audit] = result.stdout.lines() else panic("{result.stdout}")
    expect seed == "seed 1" and findings == "0 findings"
    expect tried == "tried 60 cases, {valid} of them valid"
    expect addresses == "addresses: 60 claimed = {valid} configured + {60 - valid} released"
    expect audit.starts_with("audit passed")
  })
}

fn failures_in(output: Str) -> List<Str> {
  output.lines().filter_map(line => line.strip_prefix("FAILED: ")).sorted()
}

test "crashes, hangs and wrong answers are all findings" with scenarios {
  with_tool(() => {
    buggy = run_command("run --parser buggy --seed 1 --cases 40")
    expect buggy.exit_code == 1 and buggy.stdout.contains("audit passed")
    expect failures_in(buggy.stdout) == [
      "crashed with exit code 70 on a descriptor with a string that isn't UTF-8",
      "hung on a descriptor whose records nest too deeply",
    ]
    expect failures_in(run_command("run --parser lenient --seed 1 --cases 40").stdout)
      == ["configured a descriptor whose declared length isn't its byte count"]
    expect failures_in(run_command("run --parser strict --seed 1 --cases 40").stdout)
      == ["rejected a valid descriptor"]
  })
}

test "a run without a seed prints one that repeats it" with scenarios {
  with_tool(() => {
    first = run_command("run --parser lenient --cases 20 --jobs 1")
    expect run_command("run --parser lenient --cases 20 --jobs 1 --{first.stdout.lines()[0]}")
      == first
  })
}
