// Runs the real main on a simulated machine. The tests here are of the command line and of replay,
// and those of whole runs are in scenes/, by topic.
import exec
import server/scenarios { CommandResult, run_command, start_command, write_file }
import ./descriptor
import ./samples
import ./scenes/results { failures_in }
import ./scenes/stock_parsers { case_bytes, play_stock_parser }
import ./series { case_of }

// Runs the scene on a machine that has the fuzzer and the stock parsers.
pub fn with_tool(scene: fn()) {
  with_parser(_ => panic("this test has no parser of its own"), scene)
}

// The same, but `--parser custom` runs `parser`, which takes a descriptor and returns an exit code.
pub fn with_parser(parser: concurrent fn([u8]) -> u8, scene: fn()) {
  scenarios.run(
    main,
    autostart: false,
    other_programs: name => {
      bytes = io.read_stdin() catch _ { return 74 }  // A simulation fails the parser's reads too.
      if name == "custom" { parser(bytes) } else { play_stock_parser(name, bytes) }
    },
    scene,
  )
}

pub type FewJobs = Int where 1 <= it <= 8

pub fn count_labeled(label: descriptor.Label, seed: u64, cases: Size) -> Int {
  List.filled_by(cases, at => case_of(seed, at + 1)).count(case => case.label == label)
}

// The next kills are reported as sent, but never arrive, as for a parser that's stuck in a driver.
pub fn lose_kills(count: Int) {
  for _ in 0..count { Exec.signal.answer_next(:done) }
}

test "generate writes a case's bytes" with scenarios {
  with_tool(() => {
    process = start_command("generate 18446744073709551615 3")
    expect process.wait_for_exit(1m) == 0
    expect process.stdout_bytes() == case_bytes(u64.max_value(), 3)
  })
}

test "a number that is out of range is refused" with scenarios {
  with_tool(() => {
    for arguments in ["generate 1 0", "generate -1 1", "generate 18446744073709551616 1"] {
      expect run_command(arguments).exit_code == 2
    }

    for option in ["--cases 0", "--jobs 0", "--addresses 0", "--addresses 128", "--timeout 0s"] {
      expect run_command("run --parser correct {option}").exit_code == 2
    }
  })
}

test "an empty marker is refused" with scenarios {
  with_tool(() => {
    write_file("x", "")
    markers = each("--marker ''", "--marker=", "--marker a --marker ''")
    result = run_command("{each("run", "replay x")} --parser correct {markers}")
    expect result.exit_code == 2 and result.stdout == ""
    expect result.stderr.contains("--marker") and result.stderr.contains("can't be empty")
  })
}

test "markers replace the usual ones in a run and in a replay" with scenarios {
  with_tool(() => {
    write_file("x", case_bytes(1, 1))
    report = "Assertion failed\n--> a, b\nin c"
    Exec.register("noisy", exec.Script { steps: [:read_to_end, :stderr(report)], code: 1 })
    (markers, heading) = each(
      ("", ": Assertion failed"),
      ("--marker '-->' --marker 'in '", ": --> a, b"),
      ("--marker 'a, c' --marker 'in ' --marker '-->'", ": in c"),
      ("--marker absent", " on {descriptor.Label.overrun.phrase}"),
    )

    output =
      run_command("{each("run --seed 1 --cases 1", "replay x")} --parser noisy {markers}").stdout
    expect failures_in(output) == ["crashed with exit code 1{heading}"]
  })
}

test "the largest --jobs means as many as there are addresses" with scenarios {
  with_tool(() => {
    expect run_command("run --parser correct --cases 3 --jobs {Int.max_value()}").exit_code == 0
  })
}

test "a run takes any numbers that its options allow" (
  seed: u64,
  jobs: Count,
  addresses: Address,
  extra_seconds: u32,
) with scenarios {
  with_tool(() => {
    options = "--seed {seed} -j {jobs} --addresses {addresses} --timeout {1 + Int(extra_seconds)}s"
    expect run_command("run --parser correct --cases 2 {options}").exit_code == 0
  })
}

test "replay says whether the parser did right" with scenarios {
  with_tool(() => {
    write_file("good", samples.keyboard())
    write_file("cut", samples.keyboard()[..9])
    write_file("deep", samples.device([samples.nested(8, samples.endpoint())]))
    expect run_command("replay good --parser correct")
      == CommandResult { stdout: "passed: configured a valid descriptor\n" }
    expect run_command("replay good --parser rejects_all")
      == CommandResult { exit_code: 1, stdout: "FAILED: rejected a valid descriptor\n" }
    expect run_command("replay cut --parser correct").exit_code == 0
    expect run_command("replay cut --parser ignores_length").stdout
      == "FAILED: configured a descriptor whose declared length isn't its byte count\n"
    expect run_command("replay deep --parser crashes_or_hangs --address 127").stdout
      == "FAILED: hung on a descriptor whose records nest too deeply\n"
  })
}

test "a parser only counts as hung once it outlasts --timeout" with scenarios {
  with_tool(() => {
    write_file("x", "")
    Exec.register("slow", exec.Script { steps: [:read_to_end, :sleep(500ms)], code: 65 })
    command = each("replay x", "run --seed 1 --cases 1")
    expect run_command("{command} --parser slow --timeout 600ms").exit_code == 0
    expect run_command("{command} --parser slow --timeout 400ms").stdout.contains("FAILED: hung")
  })
}

test "a missing file or parser isn't a finding" with scenarios {
  with_tool(() => {
    expect run_command("replay x --parser correct")
      == CommandResult { exit_code: 2, stderr: "busfuzz: \"x\": no such file or folder\n" }

    write_file("x", "")
    Exec.only_scripts = true
    expect run_command("replay x --parser correct") == CommandResult {
      exit_code: 2,
      stderr: "busfuzz: can't run the parser: no such file or folder\n",
    }
  })
}
