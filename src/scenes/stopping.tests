// A run that a signal or trouble stops still saves what it found, and audits its addresses.
import codec
import exec
import io
import tasks
import unix
import server/scenarios {
  CommandResult, power_loss, read_file, read_file_bytes, run_command, start_command, write_file,
}
import ../descriptor
import ../main { lose_kills, with_parser, with_tool }
import ./results { check_line, failures_in, log_of, noted, saved_files }
import ./stock_parsers {
  case_bytes, check_bytes, crash_only_on, digest, expect_log_is_of, own_address, remark,
  right_answer, say,
}

test "a signal saves what was found, and leaks no address" with scenarios {
  with_tool(() => {
    // The first hang takes a minute, so the signal comes during the search or the shrinking.
    process = start_command("run --parser crashes_or_hangs --seed 1 --cases 40 --timeout 1m")
    _ = tasks.sleep(each(30s, 90s))
    (signal, exit_code) = each((unix.SignalKind.int, 130), (:term, 143), (:hup, 129))
    process.signal(signal)
    expect process.wait_for_exit(20s) == exit_code
    expect process.stderr() == "busfuzz: interrupted\n"

    output = process.stdout()
    expect output.contains("partly shrunk") and output.contains("audit passed")
    replays =
      saved_files(output).map(file => run_command("replay {file} --parser crashes_or_hangs").stdout)
    expect replays.size > 0 and failures_in(replays.join("")) == failures_in(output)
  })
}

test "a parser that can't be run is trouble, and the addresses are still audited" with scenarios {
  with_tool(() => {
    Exec.only_scripts = true
    expect run_command("run --parser gone --seed 1") == CommandResult {
      exit_code: 2,
      stdout: """
        seed 1
        tried 0 cases, 0 of them valid
        0 findings
        addresses: 4 claimed = 0 configured + 4 released
        audit passed: 0 configured and 8 in the pool

        """,
      stderr: "busfuzz: can't run the parser: no such file or folder\n",
    }
  })
}

test "a parser that can't be killed is trouble, and what was found is still saved" with scenarios {
  with_tool(() => {
    lose_kills(2)
    result = run_command("run --parser crashes_or_hangs --seed 1 --cases 40")
    expect result.exit_code == 2
    expect result.stderr == "busfuzz: can't run the parser: a copy that hung couldn't be killed\n"
    expect failures_in(result.stdout)
      == ["crashed with exit code 70 on a descriptor with a string that isn't UTF-8"]
    expect read_file_bytes("findings/seed-1-case-11.bin") == case_bytes(1, 11)
  })
}

type Trouble = cannot_start | cannot_kill | survivor | cannot_look | signal

type Halves = Int where 0 <= it <= 4

test "whatever stops a run, each crash that had ended is counted and saved" (
  delays: [Halves; 5],
  trouble: Trouble,
) with scenarios {
  with_tool(() => {
    // The parsers at the first addresses crash, each with its own delay and code. Two more hang.
    for at, delay in delays {
      steps: List<exec.ScriptStep> = if delay == 0 { [] } else { [:sleep(500ms * delay)] }
      Exec.register_once("doomed", exec.Script { steps, code: at + 1 }, ["{at + 1}"])
    }

    Exec.register("doomed", exec.Script { steps: [:sleep(1h)] })
    jobs = delays.size + 2
    if trouble is :cannot_start {
      Exec.register("doomed", exec.Script { runnable: false }, ["{jobs}"])
    }

    process = start_command("run --parser doomed --seed 1 --cases {jobs} -j {jobs} --timeout 3s")

    // The fuzzer is stopped meanwhile, so that it meets the trouble and some crashes all at once.
    _ = tasks.sleep(700ms)
    process.signal(:stop)
    _ = tasks.sleep(1s)
    match trouble {
      :cannot_start => {}
      :cannot_kill => lose_kills(2)
      :survivor => Exec.orphans.push(exec.Orphan { pid: 999, is_running: true })
      :cannot_look => Exec.adopted.answer_next(:failed(:other))
      :signal => process.signal(:term)
    }

    process.signal(:cont)
    expect process.wait_for_exit(1m) == if trouble is :signal { 143 } else { 2 }

    output = process.stdout()
    for code in 1..=delays.size {
      has_crashed = Exec.wait.calls.any(call => call.result == :exited(code))
      expect output.count("FAILED: crashed with exit code {code} ")
        == if has_crashed { 1 } else { 0 }
    }

    expect output.count("  1 case, ") == failures_in(output).size
    expect saved_files(output).size == failures_in(output).size
    expect saved_files(output).all(file => read_file_bytes(file) is not none)
  })
}

test "a run that can't look for survivors fails its audit" with scenarios {
  with_tool(() => {
    Exec.adopted.answer_next(:ok([]))
    for _ in 0..2 { Exec.adopted.answer_next(:failed(:other)) }
    result = run_command("run --parser correct --seed 1 --jobs 2")
    expect result.exit_code == 2 and result.stdout.ends_with("""
      addresses: 2 claimed = 0 configured + 2 released
      AUDIT FAILED: address 1 was released while its parser may still be running
      AUDIT FAILED: address 2 was released while its parser may still be running

      """)
  })
}

test "Ctrl-C saves what was found even if the parsers are slow to die" with scenarios {
  with_tool(() => {
    process = start_command("run --parser crashes_or_hangs --seed 1 --cases 200 --timeout 1m")
    _ = tasks.sleep(30s)
    lose_kills(4)
    process.signal(:int)
    expect process.wait_for_exit(20s) == 130
    expect process.stderr() == "busfuzz: interrupted\n"
    expect read_file_bytes("findings/seed-1-case-11.bin") == case_bytes(1, 11)
  })
}

// Crashes in two ways, and takes longer on some descriptors so that its copies overtake each other.
// It records each crash under crashes/.
fn crash_erratically(bytes: [u8]) -> u8 {
  say(remark(bytes))
  sum = bytes.sum(byte => Int(byte))
  _ = tasks.sleep(100ms * (1 + sum % 7))
  if sum % 3 == 0 { return right_answer(bytes) }

  code = u8(70 + sum % 3)
  io.save("crashes/{crash_name(code, own_address(), bytes)}", "") catch e { panic("{e}") }
  code
}

fn crash_name(code: u8, address: Str, bytes: [u8]) -> Text {
  "{code}-at-{address}-on-{digest(bytes)}"
}

test "whenever a run is stopped, the parser has crashed as noted on each reproducer"
    with scenarios {
  with_parser(crash_erratically, () => {
    write_file("crashes/empty", "")
    process = start_command("run --parser custom --seed 1 --cases 12 --addresses 3")
    _ = tasks.sleep(each(1s, 2500ms, 4s, 7s, 12s))
    process.signal(:int)
    expect process.wait_for_exit(20s) == 130 and process.stdout().contains("audit passed")

    output = process.stdout()
    expect saved_files(output).size >= 2
    for file in saved_files(output) {
      bytes = read_file_bytes(file) else panic("it wasn't saved")
      code: u8 = if noted(file, "failure").contains("code 71") { 71 } else { 72 }
      expect noted(file, "failure")
        == "crashed with exit code {code} on {descriptor.label(bytes).phrase}"
      expect read_file("crashes/{crash_name(code, noted(file, "address"), bytes)}") is not none
      expect_log_is_of(file)
    }
  })
}

test "whatever fails, no address leaks, and what was reported as saved lasts" with scenarios {
  with_parser(
    bytes => crash_only_on(case_bytes(1, 2), bytes),
    () => {
      result = simulate(() => run_command("run --parser custom --seed 1 --cases 2"))
      power_loss()
      for file in saved_files(result.stdout) {
        bytes = read_file_bytes(file) else panic("{file} is gone")
        expect noted(file, "hex") == codec.hex(bytes)

        // Any other failure is the simulation's, which may end a parser before it has said
        // anything.
        log = log_of(file)
        expect log == remark(bytes)
          or (log == "" and not noted(file, "failure").contains("code 70"))
      }

      // If the last look for survivors broke, nothing says that the parsers are gone.
      problems = result.stdout.lines().filter(line => line.contains("AUDIT FAILED"))
      expect problems.is_empty() or last Exec.adopted returned :failed(_)
      expect problems.all(line => line.ends_with("may still be running"))

      expect result.exit_code != 0
      if result.exit_code == 1 {
        expect result.stdout.contains("audit passed")
        expect saved_files(result.stdout).size == failures_in(result.stdout).size
      }
    },
  )
}

test "however many parsers run and whenever they're stopped, each finding has its own report"
    with scenarios {
  with_tool(() => {
    process = start_command("run --parser sanitized --seed 1 --cases 12 -j {each(1, 8)}")
    if each<Duration?>(none, 1500ms, 3s) is some(delay) {
      _ = tasks.sleep(delay)
      process.signal(:int)
    }

    _ = process.wait_for_exit(1h)
    output = process.stdout()
    counts = output.lines().filter_map(line => try line.strip_prefix("  ")?.cut(' ').0.to_int())
    crashing = List.filled_by(12, at => case_bytes(1, at + 1).size >= 12)
    expect counts.sum() == crashing.count(is_crash => is_crash)
    expect failures_in(output).count(failure => failure.contains("SEGV")) == 2
    for file in saved_files(output) {
      replay = run_command("replay {file} --parser sanitized")
      expect replay.stdout == "FAILED: {noted(file, "failure")}\n"
      expect log_of(file) == replay.stderr
    }
  })
}

test "if the checks are cut off, those that ended count, and the run doesn't pass" with scenarios {
  with_tool(() => {
    // The one case passes, and so does the first check. The second may not, and the third stalls.
    (second, findings) = each((65, 0), (3, 1))
    for code in [65, 65, second] { Exec.register_once("fading", exec.Script { code }) }
    is_signaled = each(false, true)
    Exec.register("fading", exec.Script { steps: [:sleep(1h)], runnable: is_signaled })

    process = start_command("run --parser fading --seed 1 --cases 1 --jobs 1 --timeout 1m")
    _ = tasks.sleep(5s)
    if is_signaled { process.signal(:int) }
    expect process.wait_for_exit(20s) == if is_signaled { 130 } else { 2 }

    output = process.stdout()
    expect check_line(output) == "tried 2 checks" and output.contains("audit passed")
    expect saved_files(output).size == findings
    expect (read_file_bytes("findings/check-2.bin") == check_bytes(2)) == (findings == 1)
  })
}
