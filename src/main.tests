// These tests run the real main on a simulated machine.
import codec
import exec
import tasks
import unix
import server/scenarios {
  CommandResult, check_concurrent, power_loss, read_file, read_file_bytes, run_command,
  start_command, write_file,
}
import ./checks
import ./descriptor
import ./samples
import ./scenes/results {
  case_line, check_line, failures_in, log_of, noted, saved_files, tried_count,
}
import ./scenes/planned_crashes { crash_as_planned, plan_crash }
import ./scenes/stock_parsers {
  case_bytes, check_bytes, crash_only_on, digest, expect_log_is_of, own_address, play_stock_parser,
  remark, right_answer, say,
}

// Runs the scene on a machine that has the fuzzer and the stock parsers.
pub fn with_tool(scene: fn()) {
  with_parser(_ => panic("this test has no parser of its own"), scene)
}

// The same, but `--parser custom` runs `parser`, which takes a descriptor and returns an exit code.
pub fn with_parser(parser: concurrent fn([u8]) -> u8, scene: fn()) {
  scenarios.run(
    main,
    autostart: false,
    other_programs: name => {
      bytes = io.read_stdin() catch _ { return 74 }  // A simulation fails the parser's reads too.
      if name == "custom" { parser(bytes) } else { play_stock_parser(name, bytes) }
    },
    scene,
  )
}

pub type FewJobs = Int where 1 <= it <= 8

pub fn count_labeled(label: descriptor.Label, seed: u64, cases: Size) -> Int {
  List.filled_by(cases, at => generator.generate(seed, at + 1)).count(case => case.label == label)
}

// The next kills are reported as sent, but never arrive, as for a parser that's stuck in a driver.
pub fn lose_kills(count: Int) {
  for _ in 0..count { Exec.signal.answer_next(:done) }
}

test "generate writes a case's bytes" with scenarios {
  with_tool(() => {
    process = start_command("generate 18446744073709551615 3")
    expect process.wait_for_exit(1m) == 0
    expect process.stdout_bytes() == case_bytes(u64.max_value(), 3)
  })
}

test "a number that is out of range is refused" with scenarios {
  with_tool(() => {
    for arguments in ["generate 1 0", "generate -1 1", "generate 18446744073709551616 1"] {
      expect run_command(arguments).exit_code == 2
    }

    for option in ["--cases 0", "--jobs 0", "--addresses 0", "--addresses 128", "--timeout 0s"] {
      expect run_command("run --parser correct {option}").exit_code == 2
    }
  })
}

test "an empty marker is refused" with scenarios {
  with_tool(() => {
    write_file("x", "")
    markers = each("--marker ''", "--marker=", "--marker a --marker ''")
    result = run_command("{each("run", "replay x")} --parser correct {markers}")
    expect result.exit_code == 2 and result.stdout == ""
    expect result.stderr.contains("--marker") and result.stderr.contains("can't be empty")
  })
}

test "markers replace the usual ones in a run and in a replay" with scenarios {
  with_tool(() => {
    write_file("x", case_bytes(1, 1))
    report = "Assertion failed\n--> a, b\nin c"
    Exec.register("noisy", exec.Script { steps: [:read_to_end, :stderr(report)], code: 1 })
    (markers, heading) = each(
      ("", ": Assertion failed"),
      ("--marker '-->' --marker 'in '", ": --> a, b"),
      ("--marker 'a, c' --marker 'in ' --marker '-->'", ": in c"),
      ("--marker absent", " on {descriptor.Label.overrun.phrase}"),
    )

    output =
      run_command("{each("run --seed 1 --cases 1", "replay x")} --parser noisy {markers}").stdout
    expect failures_in(output) == ["crashed with exit code 1{heading}"]
  })
}

test "the largest --jobs means as many as there are addresses" with scenarios {
  with_tool(() => {
    expect run_command("run --parser correct --cases 3 --jobs {Int.max_value()}").exit_code == 0
  })
}

test "a run takes any numbers that its options allow" (
  seed: u64,
  jobs: Count,
  addresses: Address,
  extra_seconds: u32,
) with scenarios {
  with_tool(() => {
    options = "--seed {seed} -j {jobs} --addresses {addresses} --timeout {1 + Int(extra_seconds)}s"
    expect run_command("run --parser correct --cases 2 {options}").exit_code == 0
  })
}

test "replay says whether the parser did right" with scenarios {
  with_tool(() => {
    write_file("good", samples.keyboard())
    write_file("cut", samples.keyboard()[..9])
    write_file("deep", samples.device([samples.nested(8, samples.endpoint())]))
    expect run_command("replay good --parser correct")
      == CommandResult { stdout: "passed: configured a valid descriptor\n" }
    expect run_command("replay good --parser rejects_all")
      == CommandResult { exit_code: 1, stdout: "FAILED: rejected a valid descriptor\n" }
    expect run_command("replay cut --parser correct").exit_code == 0
    expect run_command("replay cut --parser ignores_length").stdout
      == "FAILED: configured a descriptor whose declared length isn't its byte count\n"
    expect run_command("replay deep --parser crashes_or_hangs --address 127").stdout
      == "FAILED: hung on a descriptor whose records nest too deeply\n"
  })
}

test "a parser only counts as hung once it outlasts --timeout" with scenarios {
  with_tool(() => {
    write_file("x", "")
    Exec.register("slow", exec.Script { steps: [:read_to_end, :sleep(500ms)], code: 65 })
    command = each("replay x", "run --seed 1 --cases 1")
    expect run_command("{command} --parser slow --timeout 600ms").exit_code == 0
    expect run_command("{command} --parser slow --timeout 400ms").stdout.contains("FAILED: hung")
  })
}

test "a missing file or parser isn't a finding" with scenarios {
  with_tool(() => {
    expect run_command("replay x --parser correct")
      == CommandResult { exit_code: 2, stderr: "busfuzz: \"x\": no such file or folder\n" }

    write_file("x", "")
    Exec.only_scripts = true
    expect run_command("replay x --parser correct") == CommandResult {
      exit_code: 2,
      stderr: "busfuzz: can't run the parser: no such file or folder\n",
    }
  })
}

test "a correct parser has no findings, even with more good devices than addresses" with scenarios {
  with_tool(() => {
    valid = count_labeled(:valid, 1, 60)
    result = run_command("run --parser correct --seed 1 --cases 60 --addresses 3")
    expect result.exit_code == 0 and valid > 3
    [seed, tried, checked, findings, addresses, audit] =
      result.stdout.lines() else panic("{result.stdout}")
    expect seed == "seed 1" and checked == "tried 18 checks" and findings == "0 findings"
    expect tried == "tried 60 cases, {valid} of them valid"
    expect addresses == "addresses: 78 claimed = {valid} configured + {78 - valid} released"
    expect audit.starts_with("audit passed")
  })
}

test "crashes, hangs and wrong answers are all findings" with scenarios {
  with_tool(() => {
    buggy = run_command("run --parser crashes_or_hangs --seed 1 --cases 40")
    expect buggy.exit_code == 1 and buggy.stdout.contains("audit passed")
    expect failures_in(buggy.stdout) == [
      "crashed with exit code 70 on a descriptor with a string that isn't UTF-8",
      "hung on a descriptor whose records nest too deeply",
    ]
    expect failures_in(run_command("run --parser ignores_length --seed 1 --cases 40").stdout)
      == ["configured a descriptor whose declared length isn't its byte count"]
    expect failures_in(run_command("run --parser rejects_all --seed 1 --cases 40").stdout)
      == ["rejected a valid descriptor"]
  })
}

test "a run without a seed prints one that repeats it" with scenarios {
  with_tool(() => {
    first = run_command("run --parser ignores_length --cases 20 --jobs 1")
    expect run_command(
      "run --parser ignores_length --cases 20 --jobs 1 --{first.stdout.lines()[0]}"
    ) == first
    expect run_command("run --parser correct --cases 1").stdout.lines()[0]
      != first.stdout.lines()[0]
  })
}

test "the largest seed reaches the parser and the finding whole" with scenarios {
  with_parser(
    bytes => crash_only_on(case_bytes(u64.max_value(), 2), bytes),
    () => {
      seed = u64.max_value()
      output = run_command("run --parser custom --seed {seed} --cases 2").stdout
      expect output.starts_with("seed {seed}\n")
      expect read_file_bytes("findings/seed-{seed}-case-2.bin") == case_bytes(seed, 2)
      expect read_file("findings/seed-{seed}-case-2.txt") is some(note)
        and note.contains("seed: {seed}\ncase: 2\n")
    },
  )
}

test "a finding is saved as a minimal descriptor, with its seed" with scenarios {
  with_tool(() => {
    result = run_command("run --parser crashes_or_hangs --seed 1 --cases 40 --jobs 1 --out out/a")
    expect result.stdout == """
      seed 1
      tried 40 cases, 12 of them valid
      FAILED: crashed with exit code 70 on a descriptor with a string that isn't UTF-8
        3 cases, first case 11 at address 5, shrunk from 49 bytes to 13
        out/a/seed-1-case-11.bin
      FAILED: hung on a descriptor whose records nest too deeply
        2 cases, first case 21 at address 7, shrunk from 124 bytes to 47
        out/a/seed-1-case-21.bin
      2 findings
      addresses: 48 claimed = 12 configured + 36 released
      audit passed: 6 configured and 2 in the pool

      """

    bytes = read_file_bytes("out/a/seed-1-case-11.bin") else panic("it wasn't saved")
    expect bytes.size == 13 and descriptor.label(bytes) == :bad_utf8
    expect read_file("out/a/seed-1-case-11.txt") == """
      failure: crashed with exit code 70 on a descriptor with a string that isn't UTF-8
      seed: 1
      case: 11
      mutations: short_body
      address: 5
      reproducer: shrunk from 49 bytes to 13
      hex: {codec.hex(bytes)}

      """
    expect read_file("out/a/seed-1-case-11.log") == ""
  })
}

test "the findings don't depend on how many parsers run at once" with scenarios {
  with_tool(() => {
    run = "run --parser crashes_or_hangs --seed 3 --cases 60"
    slow = saved_files(run_command("{run} -j 1 --addresses 1 -o slow").stdout)
    fast = saved_files(run_command("{run} -j 16 --addresses 16 -o fast").stdout)
    expect slow.size == 2
      and slow.map(file => file.replace("slow", "fast")) == fast.map(file => copy file)
    expect slow.map(file => read_file_bytes(file)) == fast.map(file => read_file_bytes(file))
  })
}

// Configures anything, slowly. It records under crowds/ how many copies were running as it began.
fn count_copies() -> u8 {
  marker: Path = "running/at-{own_address()}"
  {
    io.make_folders("running")
    io.make_folders("crowds")
    io.save(marker, "")
    io.save("crowds/{io.list_names("running").count(name => name.starts_with("at-"))}", "")
    _ = tasks.sleep(200ms)
    io.remove(marker)
  } catch e {
    panic("{e}")
  }

  0
}

fn largest_crowd() -> Int? {
  List.filled_by(9, size => size).last_where(size => read_file("crowds/{size}") is not none)
}

test "with one job, findings at two addresses are shrunk one at a time" with scenarios {
  with_parser(
    _ => count_copies(),
    () => {
      result = run_command("run --parser custom --seed 1 --cases 2 --addresses 2 --jobs 1")
      expect largest_crowd() == 1
      expect result.exit_code == 1 and result.stdout == """
        seed 1
        tried 2 cases, 0 of them valid
        FAILED: configured a descriptor with a record that runs past the end of its parent
          1 case, first case 1 at address 1, shrunk from 30 bytes to 9
          findings/seed-1-case-1.bin
        FAILED: configured a descriptor whose declared length isn't its byte count
          1 case, first case 2 at address 2, shrunk from 6 bytes to 4
          findings/seed-1-case-2.bin
        2 findings
        addresses: 9 claimed = 9 configured + 0 released
        audit passed: 2 configured and 0 in the pool

        """
    },
  )
}

test "a whole run has as many parsers at once as --jobs and the pool allow, and no more"
    with scenarios {
  with_parser(
    _ => count_copies(),
    () => {
      (jobs, addresses) = (each(1..=3), each(2, 8))
      output = run_command(
        "run --parser custom --seed 1 --cases 30 -j {jobs} --addresses {addresses}"
      ).stdout
      expect failures_in(output).size > 3 and largest_crowd() == min(jobs, addresses)
    },
  )
}

test "however many parsers run and whenever they're stopped, each finding has its own report"
    with scenarios {
  with_tool(() => {
    process = start_command("run --parser sanitized --seed 1 --cases 12 -j {each(1, 8)}")
    if each<Duration?>(none, 1500ms, 3s) is some(delay) {
      _ = tasks.sleep(delay)
      process.signal(:int)
    }

    _ = process.wait_for_exit(1h)
    output = process.stdout()
    counts = output.lines().filter_map(line => try line.strip_prefix("  ")?.cut(' ').0.to_int())
    crashing = List.filled_by(12, at => case_bytes(1, at + 1).size >= 12)
    expect counts.sum() == crashing.count(is_crash => is_crash)
    expect failures_in(output).count(failure => failure.contains("SEGV")) == 2
    for file in saved_files(output) {
      replay = run_command("replay {file} --parser sanitized")
      expect replay.stdout == "FAILED: {noted(file, "failure")}\n"
      expect log_of(file) == replay.stderr
    }
  })
}

test "an earlier reproducer is kept, and a run that's repeated adds no file" with scenarios {
  with_tool(() => {
    write_file("findings/seed-1-case-1.bin", "an earlier reproducer")
    for _ in 0..2 {
      expect run_command("run --parser configures_all --seed 1 --cases 1 --addresses 1")
        == CommandResult {
          exit_code: 1,
          stdout: """
            seed 1
            tried 1 case, 0 of them valid
            FAILED: configured a descriptor with a record that runs past the end of its parent
              1 case, first case 1 at address 1, shrunk from 30 bytes to 9
              findings/seed-1-case-1-2.bin
            1 finding
            addresses: 6 claimed = 6 configured + 0 released
            audit passed: 1 configured and 0 in the pool

            """,
        }
    }

    expect read_file("findings/seed-1-case-1.bin") == "an earlier reproducer"
    expect read_file("findings/seed-1-case-1-3.bin") is none
  })
}

// What a name's .bin may be before a run, compared with the reproducer that the run saves.
type Earlier = absent | same | one_bit_off | longer | empty | folder

test "whatever the folder holds, a finding takes the first name that costs no reproducer" (
  earlier: [Earlier; 4],
) with scenarios {
  with_tool(() => {
    run = "run --parser configures_all --seed 1 --cases 1"
    expect run_command("{run} --out fresh").exit_code == 1
    bytes = read_file_bytes("fresh/seed-1-case-1.bin") else panic("it wasn't saved")
    names = ["", "-2", "-3", "-4", "-5"].map(suffix => "findings/seed-1-case-1{suffix}")
    for at, kind in earlier {
      file = "{names[at]}.bin"
      write_file("{names[at]}.txt", "an earlier note")
      write_file("{names[at]}.log", "an earlier log")
      match kind {
        :absent => {}
        :same => write_file(file, bytes)
        :one_bit_off => write_file(file, concat([[bytes[0] ^ 1], bytes[1..]]))
        :longer => write_file(file, concat([bytes, [0]]))
        :empty => write_file(file, "")
        :folder => write_file("{file}/inside", "")
      }
    }

    files_of = names.map(name => ("{name}.bin", "{name}.txt"))
    var expected = files_of.map(((bin, note)) => (read_file_bytes(bin), read_file(note)))
    chosen = earlier.find_where(kind => kind is :absent | :same) else 4
    expected[chosen] = (bytes, read_file("fresh/seed-1-case-1.txt"))
    var logs = names.map(name => read_file("{name}.log"))
    logs[chosen] = remark(bytes)

    result = run_command(run)
    expect names.map(name => read_file("{name}.log")) == logs
    expect result.exit_code == 1 and saved_files(result.stdout) == [files_of[chosen].0[..]]
    expect files_of.map(((bin, note)) => (read_file_bytes(bin), read_file(note))) == expected
  })
}

test "two runs that save the same case at once keep both reproducers" with scenarios {
  with_parser(
    bytes => if bytes.size >= 28 { 3 } else { right_answer(bytes) },
    () => {
      run = "run --seed 1 --cases 1 --parser"
      check_concurrent("{run} configures_all", "{run} {each("custom", "configures_all")}")
    },
  )
}

test "a folder that can't be made stops the run before it begins" with scenarios {
  with_tool(() => {
    write_file("taken", "")
    result = run_command("run --parser correct --out taken")
    expect result.exit_code == 2 and result.stdout == ""
  })
}

test "a signal saves what was found, and leaks no address" with scenarios {
  with_tool(() => {
    // The first hang takes a minute, so the signal comes during the search or the shrinking.
    process = start_command("run --parser crashes_or_hangs --seed 1 --cases 40 --timeout 1m")
    _ = tasks.sleep(each(30s, 90s))
    (signal, exit_code) = each((unix.SignalKind.int, 130), (:term, 143), (:hup, 129))
    process.signal(signal)
    expect process.wait_for_exit(20s) == exit_code
    expect process.stderr() == "busfuzz: interrupted\n"

    output = process.stdout()
    expect output.contains("partly shrunk") and output.contains("audit passed")
    replays =
      saved_files(output).map(file => run_command("replay {file} --parser crashes_or_hangs").stdout)
    expect replays.size > 0 and failures_in(replays.join("")) == failures_in(output)
  })
}

test "a parser that can't be run is trouble, and the addresses are still audited" with scenarios {
  with_tool(() => {
    Exec.only_scripts = true
    expect run_command("run --parser gone --seed 1") == CommandResult {
      exit_code: 2,
      stdout: """
        seed 1
        tried 0 cases, 0 of them valid
        0 findings
        addresses: 4 claimed = 0 configured + 4 released
        audit passed: 0 configured and 8 in the pool

        """,
      stderr: "busfuzz: can't run the parser: no such file or folder\n",
    }
  })
}

test "a finding that can't be saved is trouble, and the others are still saved" with scenarios {
  with_tool(() => {
    write_file("findings/seed-1-case-11.txt/in-the-way", "")
    result = run_command("run --parser crashes_or_hangs --seed 1 --cases 40")
    expect result.exit_code == 2 and failures_in(result.stdout).size == 2
    expect saved_files(result.stdout).size == 1
    expect read_file_bytes("findings/seed-1-case-21.bin") is not none
  })
}

test "if a finding's note or log can't be saved, that's trouble, and the other still is"
    with scenarios {
  with_tool(() => {
    (blocked, other) = each(("txt", "log"), ("log", "txt"))
    write_file("findings/seed-1-case-1.{blocked}/in-the-way", "")
    write_file("findings/seed-1-case-1.{other}", "an earlier run's")
    result = run_command("run --parser configures_all --seed 1 --cases 1")
    expect result.exit_code == 2 and saved_files(result.stdout).is_empty()
    expect read_file("findings/seed-1-case-1.{other}") is some(text) and text != "an earlier run's"
  })
}

test "a parser that can't be killed is trouble, and what was found is still saved" with scenarios {
  with_tool(() => {
    lose_kills(2)
    result = run_command("run --parser crashes_or_hangs --seed 1 --cases 40")
    expect result.exit_code == 2
    expect result.stderr == "busfuzz: can't run the parser: a copy that hung couldn't be killed\n"
    expect failures_in(result.stdout)
      == ["crashed with exit code 70 on a descriptor with a string that isn't UTF-8"]
    expect read_file_bytes("findings/seed-1-case-11.bin") == case_bytes(1, 11)
  })
}

type Trouble = cannot_start | cannot_kill | survivor | cannot_look | signal

type Halves = Int where 0 <= it <= 4

test "whatever stops a run, each crash that had ended is counted and saved" (
  delays: [Halves; 5],
  trouble: Trouble,
) with scenarios {
  with_tool(() => {
    // The parsers at the first addresses crash, each with its own delay and code. Two more hang.
    for at, delay in delays {
      steps: List<exec.ScriptStep> = if delay == 0 { [] } else { [:sleep(500ms * delay)] }
      Exec.register_once("doomed", exec.Script { steps, code: at + 1 }, ["{at + 1}"])
    }

    Exec.register("doomed", exec.Script { steps: [:sleep(1h)] })
    jobs = delays.size + 2
    if trouble is :cannot_start {
      Exec.register("doomed", exec.Script { runnable: false }, ["{jobs}"])
    }

    process = start_command("run --parser doomed --seed 1 --cases {jobs} -j {jobs} --timeout 3s")

    // The fuzzer is stopped meanwhile, so that it meets the trouble and some crashes all at once.
    _ = tasks.sleep(700ms)
    process.signal(:stop)
    _ = tasks.sleep(1s)
    match trouble {
      :cannot_start => {}
      :cannot_kill => lose_kills(2)
      :survivor => Exec.orphans.push(exec.Orphan { pid: 999, is_running: true })
      :cannot_look => Exec.adopted.answer_next(:failed(:other))
      :signal => process.signal(:term)
    }

    process.signal(:cont)
    expect process.wait_for_exit(1m) == if trouble is :signal { 143 } else { 2 }

    output = process.stdout()
    for code in 1..=delays.size {
      has_crashed = Exec.wait.calls.any(call => call.result == :exited(code))
      expect output.count("FAILED: crashed with exit code {code} ")
        == if has_crashed { 1 } else { 0 }
    }

    expect output.count("  1 case, ") == failures_in(output).size
    expect saved_files(output).size == failures_in(output).size
    expect saved_files(output).all(file => read_file_bytes(file) is not none)
  })
}

test "a run that can't look for survivors fails its audit" with scenarios {
  with_tool(() => {
    Exec.adopted.answer_next(:ok([]))
    for _ in 0..2 { Exec.adopted.answer_next(:failed(:other)) }
    result = run_command("run --parser correct --seed 1 --jobs 2")
    expect result.exit_code == 2 and result.stdout.ends_with("""
      addresses: 2 claimed = 0 configured + 2 released
      AUDIT FAILED: address 1 was released while its parser may still be running
      AUDIT FAILED: address 2 was released while its parser may still be running

      """)
  })
}

test "Ctrl-C saves what was found even if the parsers are slow to die" with scenarios {
  with_tool(() => {
    process = start_command("run --parser crashes_or_hangs --seed 1 --cases 200 --timeout 1m")
    _ = tasks.sleep(30s)
    lose_kills(4)
    process.signal(:int)
    expect process.wait_for_exit(20s) == 130
    expect process.stderr() == "busfuzz: interrupted\n"
    expect read_file_bytes("findings/seed-1-case-11.bin") == case_bytes(1, 11)
  })
}

// Crashes in two ways, and takes longer on some descriptors so that its copies overtake each other.
// It records each crash under crashes/.
fn crash_erratically(bytes: [u8]) -> u8 {
  say(remark(bytes))
  sum = bytes.sum(byte => Int(byte))
  _ = tasks.sleep(100ms * (1 + sum % 7))
  if sum % 3 == 0 { return right_answer(bytes) }

  code = u8(70 + sum % 3)
  io.save("crashes/{crash_name(code, own_address(), bytes)}", "") catch e { panic("{e}") }
  code
}

fn crash_name(code: u8, address: Str, bytes: [u8]) -> Text {
  "{code}-at-{address}-on-{digest(bytes)}"
}

test "whenever a run is stopped, the parser has crashed as noted on each reproducer"
    with scenarios {
  with_parser(crash_erratically, () => {
    write_file("crashes/empty", "")
    process = start_command("run --parser custom --seed 1 --cases 12 --addresses 3")
    _ = tasks.sleep(each(1s, 2500ms, 4s, 7s, 12s))
    process.signal(:int)
    expect process.wait_for_exit(20s) == 130 and process.stdout().contains("audit passed")

    output = process.stdout()
    expect saved_files(output).size >= 2
    for file in saved_files(output) {
      bytes = read_file_bytes(file) else panic("it wasn't saved")
      code: u8 = if noted(file, "failure").contains("code 71") { 71 } else { 72 }
      expect noted(file, "failure")
        == "crashed with exit code {code} on {descriptor.label(bytes).phrase}"
      expect read_file("crashes/{crash_name(code, noted(file, "address"), bytes)}") is not none
      expect_log_is_of(file)
    }
  })
}

test "whatever fails, no address leaks, and what was reported as saved lasts" with scenarios {
  with_parser(
    bytes => crash_only_on(case_bytes(1, 2), bytes),
    () => {
      result = simulate(() => run_command("run --parser custom --seed 1 --cases 2"))
      power_loss()
      for file in saved_files(result.stdout) {
        bytes = read_file_bytes(file) else panic("{file} is gone")
        expect noted(file, "hex") == codec.hex(bytes)

        // Any other failure is the simulation's, which may end a parser before it has said
        // anything.
        log = log_of(file)
        expect log == remark(bytes)
          or (log == "" and not noted(file, "failure").contains("code 70"))
      }

      // If the last look for survivors broke, nothing says that the parsers are gone.
      problems = result.stdout.lines().filter(line => line.contains("AUDIT FAILED"))
      expect problems.is_empty() or last Exec.adopted returned :failed(_)
      expect problems.all(line => line.ends_with("may still be running"))

      expect result.exit_code != 0
      if result.exit_code == 1 {
        expect result.stdout.contains("audit passed")
        expect saved_files(result.stdout).size == failures_in(result.stdout).size
      }
    },
  )
}

test "only run takes --fail-fast, and with no value" with scenarios {
  with_tool(() => {
    write_file("x", "")
    expect run_command("run --help").stdout.contains("--fail-fast")
    result = run_command(each("replay x --fail-fast", "run --fail-fast=yes") + " --parser correct")
    expect result.exit_code == 2 and result.stdout == "" and result.stderr.contains("--fail-fast")
  })
}

test "--fail-fast is like asking for just the cases up to the first failure" with scenarios {
  with_tool(() => {
    (name, first) = each(
      ("configures_all", 1),
      ("ignores_length", 2),
      ("rejects_all", 3),
      ("crashes_or_hangs", 11),
      ("sanitized", 1),
    )
    run = "run --parser {name} --seed 1 --jobs 1"
    short = run_command("{run} --cases {first} --out short")
    expect run_command("{run} --cases {first} --fail-fast --out short") == short

    cases = each(first + 1, Int.max_value())
    counts = case_line(short.stdout)
    stopped = "{counts}, and stopped with {(cases - first).with_commas()} untried"
    expect run_command("{run} --cases {cases} --fail-fast") == CommandResult {
      exit_code: 1,
      stdout: short.stdout.replace(counts, stopped).replace("short/", "findings/"),
    }

    for extension in ["bin", "txt", "log"] {
      file = "seed-1-case-{first}.{extension}"
      expect read_file_bytes("findings/{file}") is some(saved)
        and read_file_bytes("short/{file}") == saved
    }
  })
}

test "--fail-fast changes nothing if no case fails" with scenarios {
  with_tool(() => {
    run = "run --parser correct --seed 1 --cases 40 --jobs {each(1, 4, 8)}"
    plain = run_command(run)
    expect plain.exit_code == 0 and run_command("{run} --fail-fast") == plain
  })
}

test "with --fail-fast, a fluke still ends the search" with scenarios {
  with_parser(crash_as_planned, () => {
    plan_crash(case_bytes(1, 2), :fluke)
    plan_crash(case_bytes(1, 4), :real)
    result = run_command("run --parser custom --seed 1 --cases 10 --addresses 1 --fail-fast")
    expect result.exit_code == 1 and result.stdout.contains("the failure didn't always repeat")
    expect case_line(result.stdout) == "tried 2 cases, 0 of them valid, and stopped with 8 untried"
  })
}

// Crashes at address 2 while it's still busy rejecting at 1, and hangs at any other.
fn end_by_address() -> u8 {
  (delay, code): (Duration, u8) = match own_address() {
    "1" => (2s, 65)
    "2" => (1s, 3)
    else => (24h, 0)
  }

  _ = tasks.sleep(delay)
  code
}

const staggered_run = "run --parser custom --seed 1 --addresses 3 --timeout 1m --fail-fast"

test "with --fail-fast, the cases that are running still end and count" with scenarios {
  with_parser(
    _ => end_by_address(),
    () => {
      (cases, ending) = each((3, ""), (2000, ", and stopped with 1,997 untried"))
      process = start_command("{staggered_run} --cases {cases}")
      expect process.wait_for_exit(24h) == 1
      output = process.stdout()
      expect case_line(output) == "tried 3 cases, 1 of them valid{ending}"
      expect saved_files(output) == ["findings/seed-1-case-2.bin", "findings/seed-1-case-3.bin"]
      expect output.ends_with("audit passed: 0 configured and 3 in the pool\n")
    },
  )
}

test "an interrupted search only gives its untried cases if a failure had ended it" with scenarios {
  with_parser(
    _ => end_by_address(),
    () => {
      (options, delay, counts) = each(
        (staggered_run, 500ms, "tried 0 cases, 0 of them valid"),
        (staggered_run, 1500ms, "tried 1 case, 0 of them valid, and stopped with 9 untried"),
        (staggered_run.trim_suffix(" --fail-fast"), 1500ms, "tried 1 case, 0 of them valid"),
      )

      process = start_command("{options} --cases 10")
      _ = tasks.sleep(delay)
      process.signal(:int)
      expect process.wait_for_exit(20s) == 130
      expect case_line(process.stdout()) == counts and process.stdout().contains("audit passed")
    },
  )
}

test "a search that has trouble only gives its untried cases if a failure had ended it"
    with scenarios {
  with_parser(
    _ => end_by_address(),
    () => {
      counts = if each(true, false) {
        lose_kills(1)
        "tried 2 cases, 0 of them valid, and stopped with 8 untried"
      } else {
        Exec.spawn.answer_next(:not_runnable)
        "tried 0 cases, 0 of them valid"
      }

      process = start_command("{staggered_run} --cases 10")
      expect process.wait_for_exit(1h) == 2 and case_line(process.stdout()) == counts
    },
  )
}

test "with --fail-fast, a failure that's heard while the bus is being filled stops the filling"
    with scenarios {
  with_tool(() => {
    // Case 1 is invalid, so it only passes with 65. Every other copy takes its time.
    code = each(0, 3, 65)
    Exec.register("hasty", exec.Script { steps: [:read_to_end, :sleep(500ms)], code: 65 })
    Exec.register_once("hasty", exec.Script { code })
    run = "run --parser hasty --seed 1 --cases 20 --jobs 20 --addresses 20 --fail-fast"
    expect case_line(run_command(run).stdout)
      == if code == 65 {
        "tried 20 cases, {count_labeled(:valid, 1, 20)} of them valid"
      } else {
        "tried 2 cases, 0 of them valid, and stopped with 18 untried"
      }
  })
}

// Takes longer on some descriptors, so that its copies overtake each other.
fn answer_slowly(bytes: [u8], is_fooled: Bool) -> u8 {
  _ = tasks.sleep(100ms * (1 + bytes.size % 7))
  if is_fooled { 0 } else { right_answer(bytes) }
}

fn fail_some_cases(bytes: [u8]) -> u8 {
  is_missed = descriptor.label(bytes) is :wrong_count | :bad_utf8
  answer_slowly(bytes, is_fooled: is_missed and not checks.descriptors.has(bytes))
}

test "however parsers overtake each other, --fail-fast is like asking for the cases that it tried" (
  seed: u64,
  jobs: FewJobs,
) with scenarios {
  with_parser(fail_some_cases, () => {
    run = "run --parser custom --seed {seed} --jobs {jobs}"
    fast = run_command("{run} --cases 30 --fail-fast")
    tried = tried_count(case_line(fast.stdout))
    plain = run_command("{run} --cases {tried}")
    counts = case_line(plain.stdout)
    stopped = if tried < 30 { "{counts}, and stopped with {30 - tried} untried" } else { counts }
    expect fast == CommandResult { ..plain, stdout: plain.stdout.replace(counts, stopped) }
    expect fast.exit_code == 1 or tried == 30
  })
}

fn fail_checks_from_13(bytes: [u8]) -> u8 {
  answer_slowly(bytes, is_fooled: checks.descriptors[12..].has(bytes))
}

// No run can ask for fewer checks, so this compares with one that tries them all.
test "however parsers overtake each other, --fail-fast finds the first check that fails" (
  seed: u64,
  jobs: FewJobs,
) with scenarios {
  with_parser(fail_checks_from_13, () => {
    run = "run --parser custom --seed {seed} --jobs {jobs} --cases 30"
    (fast, plain) = (run_command("{run} --fail-fast"), run_command(run))
    expect tried_count(case_line(fast.stdout)) == 30
      and check_line(plain.stdout) == "tried 18 checks"
    expect case_line(fast.stdout) == case_line(plain.stdout) and fast.exit_code == 1
    expect failures_in(fast.stdout) == failures_in(plain.stdout)
    expect saved_files(fast.stdout) == ["findings/check-13.bin"]
    failed = tried_count(check_line(fast.stdout)) - 12
    expect fast.stdout.contains("  {failed.with_noun("check", "checks")}, first check 13 ")
  })
}

// How long the fuzzer runs before it's suspended, in ms, and for how long.
data Pause { after: u8, length: PauseLength }

table PauseLength | time: Duration {
  blink           | 100ms
  moment          | 2s
  minute          | 1m
  night           | 10h
}

test "whenever and however long the fuzzer is suspended, its result is the same" (
  pauses: [Pause; 6],
  is_replay: Bool,
  hangs: Bool,
) with scenarios {
  with_tool(() => {
    // It writes more than a pipe holds, so it only gets on while the fuzzer does.
    trace = exec.ScriptStep.stderr("trace ".repeat(20_000))
    work: exec.ScriptStep = :sleep(if hangs { 1000h } else { 20ms })
    Exec.register("tracing", exec.Script { steps: [:read_to_end, trace, work, trace], code: 65 })
    write_file("x", "")
    action = if is_replay { "replay x" } else { "run --seed 1 --cases 2 --jobs 1" }
    command = "{action} --parser tracing --timeout 150ms"
    plain = run_command(command)
    expect plain.exit_code == if hangs { 1 } else { 0 }

    process = start_command(command)
    for pause in pauses {
      _ = tasks.sleep(1ms * pause.after / 4)
      process.signal(:stop)
      _ = tasks.sleep(pause.length.time)
      process.signal(:cont)
    }

    expect process.wait_for_exit(1m) == plain.exit_code
    expect process.stdout() == plain.stdout
  })
}

test "a suspension doesn't use up the wait for a process that's slow to die" with scenarios {
  with_tool(() => {
    Exec.register_once("correct", exec.Script { steps: [:sleep(500ms)], code: 65 })
    process = start_command("run --parser correct --seed 1 --cases 1")
    _ = tasks.sleep(200ms)
    Exec.orphans.push(exec.Orphan { pid: 999, is_running: true })
    _ = tasks.sleep(1s)
    process.signal(:stop)
    _ = tasks.sleep(1h)
    process.signal(:cont)

    (delay, exit_code) = each((8s, 0), (11s, 2))
    _ = tasks.sleep(delay)
    Exec.orphans.clear()
    expect process.wait_for_exit(1m) == exit_code
  })
}

type CheckNumber = Int where 1 <= it <= 18

test "whichever check a parser fails, so does the run" (
  number: CheckNumber,
  jobs: FewJobs,
  is_fast: Bool,
) with scenarios {
  with_parser(crash_as_planned, () => {
    plan_crash(check_bytes(number), :real)
    option = if is_fast { "--fail-fast" } else { "" }
    result = run_command("run --parser custom --seed 1 --cases 3 --jobs {jobs} {option}")
    file = "findings/check-{number}.bin"
    expect result.exit_code == 1 and saved_files(result.stdout) == [file[..]]
    expect result.stdout.contains("  1 check, first check {number} at address ")
    expect read_file_bytes(file) == check_bytes(number)
    expect noted(file, "check") == "{number}"
    expect_log_is_of(file)

    expect case_line(result.stdout) == "tried 3 cases, 1 of them valid"
    line = check_line(result.stdout)
    tried = tried_count(line)
    expect line == "tried {tried.with_noun("check", "checks")}"
    expect if not is_fast {
      tried == 18
    } else if jobs == 1 {
      tried == number
    } else {
      tried >= number
    }
  })
}

test "if the checks are cut off, those that ended count, and the run doesn't pass" with scenarios {
  with_tool(() => {
    // The one case passes, and so does the first check. The second may not, and the third stalls.
    (second, findings) = each((65, 0), (3, 1))
    for code in [65, 65, second] { Exec.register_once("fading", exec.Script { code }) }
    is_signaled = each(false, true)
    Exec.register("fading", exec.Script { steps: [:sleep(1h)], runnable: is_signaled })

    process = start_command("run --parser fading --seed 1 --cases 1 --jobs 1 --timeout 1m")
    _ = tasks.sleep(5s)
    if is_signaled { process.signal(:int) }
    expect process.wait_for_exit(20s) == if is_signaled { 130 } else { 2 }

    output = process.stdout()
    expect check_line(output) == "tried 2 checks" and output.contains("audit passed")
    expect saved_files(output).size == findings
    expect (read_file_bytes("findings/check-2.bin") == check_bytes(2)) == (findings == 1)
  })
}
