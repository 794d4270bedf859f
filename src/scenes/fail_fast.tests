// With --fail-fast, no case begins once one has failed, and the rest of the run is as ever.
import exec
import tasks
import server/scenarios { CommandResult, read_file_bytes, run_command, start_command, write_file }
import ../checks
import ../descriptor
import ../main { FewJobs, count_labeled, lose_kills, with_parser, with_tool }
import ./planned_crashes { crash_as_planned, plan_crash }
import ./results { case_line, check_line, failures_in, saved_files, tried_count }
import ./stock_parsers { case_bytes, own_address, right_answer }

test "only run takes --fail-fast, and with no value" with scenarios {
  with_tool(() => {
    write_file("x", "")
    expect run_command("run --help").stdout.contains("--fail-fast")
    result = run_command(each("replay x --fail-fast", "run --fail-fast=yes") + " --parser correct")
    expect result.exit_code == 2 and result.stdout == "" and result.stderr.contains("--fail-fast")
  })
}

test "--fail-fast is like asking for just the cases up to the first failure" with scenarios {
  with_tool(() => {
    (name, first) = each(
      ("configures_all", 1),
      ("ignores_length", 2),
      ("rejects_all", 3),
      ("crashes_or_hangs", 11),
      ("sanitized", 1),
    )
    run = "run --parser {name} --seed 1 --jobs 1"
    short = run_command("{run} --cases {first} --out short")
    expect run_command("{run} --cases {first} --fail-fast --out short") == short

    cases = each(first + 1, Int.max_value())
    counts = case_line(short.stdout)
    stopped = "{counts}, and stopped with {(cases - first).with_commas()} untried"
    expect run_command("{run} --cases {cases} --fail-fast") == CommandResult {
      exit_code: 1,
      stdout: short.stdout.replace(counts, stopped).replace("short/", "findings/"),
    }

    for extension in ["bin", "txt", "log"] {
      file = "seed-1-case-{first}.{extension}"
      expect read_file_bytes("findings/{file}") is some(saved)
        and read_file_bytes("short/{file}") == saved
    }
  })
}

test "--fail-fast changes nothing if no case fails" with scenarios {
  with_tool(() => {
    run = "run --parser correct --seed 1 --cases 40 --jobs {each(1, 4, 8)}"
    plain = run_command(run)
    expect plain.exit_code == 0 and run_command("{run} --fail-fast") == plain
  })
}

test "with --fail-fast, a fluke still ends the search" with scenarios {
  with_parser(crash_as_planned, () => {
    plan_crash(case_bytes(1, 2), :fluke)
    plan_crash(case_bytes(1, 4), :real)
    result = run_command("run --parser custom --seed 1 --cases 10 --addresses 1 --fail-fast")
    expect result.exit_code == 1 and result.stdout.contains("the failure didn't always repeat")
    expect case_line(result.stdout) == "tried 2 cases, 0 of them valid, and stopped with 8 untried"
  })
}

// Crashes at address 2 while it's still busy rejecting at 1, and hangs at any other.
fn end_by_address() -> u8 {
  (delay, code): (Duration, u8) = match own_address() {
    "1" => (2s, 65)
    "2" => (1s, 3)
    else => (24h, 0)
  }

  _ = tasks.sleep(delay)
  code
}

const staggered_run = "run --parser custom --seed 1 --addresses 3 --timeout 1m --fail-fast"

test "with --fail-fast, the cases that are running still end and count" with scenarios {
  with_parser(
    _ => end_by_address(),
    () => {
      (cases, ending) = each((3, ""), (2000, ", and stopped with 1,997 untried"))
      process = start_command("{staggered_run} --cases {cases}")
      expect process.wait_for_exit(24h) == 1
      output = process.stdout()
      expect case_line(output) == "tried 3 cases, 1 of them valid{ending}"
      expect saved_files(output) == ["findings/seed-1-case-2.bin", "findings/seed-1-case-3.bin"]
      expect output.ends_with("audit passed: 0 configured and 3 in the pool\n")
    },
  )
}

test "an interrupted search only gives its untried cases if a failure had ended it" with scenarios {
  with_parser(
    _ => end_by_address(),
    () => {
      (options, delay, counts) = each(
        (staggered_run, 500ms, "tried 0 cases, 0 of them valid"),
        (staggered_run, 1500ms, "tried 1 case, 0 of them valid, and stopped with 9 untried"),
        (staggered_run.trim_suffix(" --fail-fast"), 1500ms, "tried 1 case, 0 of them valid"),
      )

      process = start_command("{options} --cases 10")
      _ = tasks.sleep(delay)
      process.signal(:int)
      expect process.wait_for_exit(20s) == 130
      expect case_line(process.stdout()) == counts and process.stdout().contains("audit passed")
    },
  )
}

test "a search that has trouble only gives its untried cases if a failure had ended it"
    with scenarios {
  with_parser(
    _ => end_by_address(),
    () => {
      counts = if each(true, false) {
        lose_kills(1)
        "tried 2 cases, 0 of them valid, and stopped with 8 untried"
      } else {
        Exec.spawn.answer_next(:not_runnable)
        "tried 0 cases, 0 of them valid"
      }

      process = start_command("{staggered_run} --cases 10")
      expect process.wait_for_exit(1h) == 2 and case_line(process.stdout()) == counts
    },
  )
}

test "with --fail-fast, a failure that's heard while the bus is being filled stops the filling"
    with scenarios {
  with_tool(() => {
    // Case 1 is invalid, so it only passes with 65. Every other copy takes its time.
    code = each(0, 3, 65)
    Exec.register("hasty", exec.Script { steps: [:read_to_end, :sleep(500ms)], code: 65 })
    Exec.register_once("hasty", exec.Script { code })
    run = "run --parser hasty --seed 1 --cases 20 --jobs 20 --addresses 20 --fail-fast"
    expect case_line(run_command(run).stdout)
      == if code == 65 {
        "tried 20 cases, {count_labeled(:valid, 1, 20)} of them valid"
      } else {
        "tried 2 cases, 0 of them valid, and stopped with 18 untried"
      }
  })
}

// Takes longer on some descriptors, so that its copies overtake each other.
fn answer_slowly(bytes: [u8], is_fooled: Bool) -> u8 {
  _ = tasks.sleep(100ms * (1 + bytes.size % 7))
  if is_fooled { 0 } else { right_answer(bytes) }
}

fn fail_some_cases(bytes: [u8]) -> u8 {
  is_missed = descriptor.label(bytes) is :wrong_count | :bad_utf8
  answer_slowly(bytes, is_fooled: is_missed and not checks.descriptors.has(bytes))
}

test "however parsers overtake each other, --fail-fast is like asking for the cases that it tried" (
  seed: u64,
  jobs: FewJobs,
) with scenarios {
  with_parser(fail_some_cases, () => {
    run = "run --parser custom --seed {seed} --jobs {jobs}"
    fast = run_command("{run} --cases 30 --fail-fast")
    tried = tried_count(case_line(fast.stdout))
    plain = run_command("{run} --cases {tried}")
    counts = case_line(plain.stdout)
    stopped = if tried < 30 { "{counts}, and stopped with {30 - tried} untried" } else { counts }
    expect fast == CommandResult { ..plain, stdout: plain.stdout.replace(counts, stopped) }
    expect fast.exit_code == 1 or tried == 30
  })
}

fn fail_checks_from_13(bytes: [u8]) -> u8 {
  answer_slowly(bytes, is_fooled: checks.descriptors[12..].has(bytes))
}

// No run can ask for fewer checks, so this compares with one that tries them all.
test "however parsers overtake each other, --fail-fast finds the first check that fails" (
  seed: u64,
  jobs: FewJobs,
) with scenarios {
  with_parser(fail_checks_from_13, () => {
    run = "run --parser custom --seed {seed} --jobs {jobs} --cases 30"
    (fast, plain) = (run_command("{run} --fail-fast"), run_command(run))
    expect tried_count(case_line(fast.stdout)) == 30
      and check_line(plain.stdout) == "tried 18 checks"
    expect case_line(fast.stdout) == case_line(plain.stdout) and fast.exit_code == 1
    expect failures_in(fast.stdout) == failures_in(plain.stdout)
    expect saved_files(fast.stdout) == ["findings/check-13.bin"]
    failed = tried_count(check_line(fast.stdout)) - 12
    expect fast.stdout.contains("  {failed.with_noun("check", "checks")}, first check 13 ")
  })
}
