// A case whose failure doesn't repeat gives way to the next one.
import exec
import tasks
import server/scenarios {
  CommandResult, read_file, read_file_bytes, run_command, start_command, write_file,
}
import ../descriptor
import ../generator { CaseNumber }
import ../main { with_parser, with_tool }
import ./planned_crashes { Crash, crash_as_planned, is_planned_crash, plan_crash }
import ./results { noted, saved_files }
import ./stock_parsers { case_bytes, check_bytes, expect_log_is_of, right_answer, say }

test "a failure that doesn't repeat is saved whole, and says so" with scenarios {
  with_tool(() => {
    Exec.register_once("correct", exec.Script { code: 9 })
    result = run_command("run --parser correct --seed 1 --cases 5")
    expect result.exit_code == 1 and result.stdout.contains("the failure didn't always repeat")
    expect read_file_bytes("findings/seed-1-case-1.bin") == case_bytes(1, 1)
  })
}

test "a fluke gives way to a later case that repeats" with scenarios {
  with_parser(crash_as_planned, () => {
    plan_crash(case_bytes(1, 2), :fluke)
    plan_crash(case_bytes(1, 4), :real)
    expect run_command("run --parser custom --seed 1 --cases 4 --addresses 1") == CommandResult {
      exit_code: 1,
      stdout: """
        seed 1
        tried 4 cases, 1 of them valid
        FAILED: crashed with exit code 3 on a descriptor whose declared length isn't its byte count
          2 cases, such as case 4 at address 1, already minimal at 18 bytes
          findings/seed-1-case-4.bin
        1 finding
        addresses: 113 claimed = 1 configured + 112 released
        audit passed: 0 configured and 1 in the pool

        """,
    }

    expect run_command("replay findings/seed-1-case-4.bin --parser custom").exit_code == 1
    expect read_file_bytes("findings/seed-1-case-2.bin") is none
  })
}

test "if no case of a failure repeats, the first is saved" with scenarios {
  with_parser(crash_as_planned, () => {
    for number in [2, 4] { plan_crash(case_bytes(1, number), :fluke) }
    expect run_command("run --parser custom --seed 1 --cases 4 --addresses 1") == CommandResult {
      exit_code: 1,
      stdout: """
        seed 1
        tried 4 cases, 1 of them valid
        FAILED: crashed with exit code 3 on a descriptor whose declared length isn't its byte count
          2 cases, first case 2 at address 1, left at 6 bytes, since the failure didn't always repeat
          findings/seed-1-case-2.bin
        1 finding
        addresses: 113 claimed = 1 configured + 112 released
        audit passed: 0 configured and 1 in the pool

        """,
    }

    expect read_file_bytes("findings/seed-1-case-2.bin") == case_bytes(1, 2)
  })
}

// These cases of seed 395 all have a wrong length, so crashes on them are one failure. They are
// short, so that shrinking each is quick.
const alike: [CaseNumber; 12] = [7, 8, 20, 22, 23, 25, 28, 35, 36, 44, 85, 87]

// Fuzzes a parser that crashes as planned on each of those cases, and checks what's reported.
fn expect_first_repeating_case_is_saved(plan: [Crash?]) {
  var failing = List<(CaseNumber, Crash)>()
  for at, planned in plan {
    crash = planned else continue
    plan_crash(case_bytes(395, alike[at]), crash)
    failing.push((alike[at], crash))
  }

  output = run_command("run --parser custom --seed 395 --cases 87").stdout
  expect saved_files(output).size == min(failing.size, 1)
  (first, _) = failing.first() else return
  repeating = failing.first_items(10).first_where(((_, crash)) => crash is :real)
  number = if repeating is some((found, _)) { found } else { first }

  file = "findings/seed-395-case-{number}.bin"
  expect saved_files(output)[0] == file and noted(file, "case") == "{number}"
  expect_log_is_of(file)
  address = noted(file, "address")
  which = if number == first { "first" } else { "such as" }
  count = failing.size.with_noun("case", "cases")
  expect output.contains("  {count}, {which} case {number} at address {address}, ")
  expect output.contains("didn't always repeat") == (repeating is none)
  expect run_command("replay {file} --parser custom --address {address}").exit_code
    == if repeating is none { 0 } else { 1 }
}

test "whichever cases are flukes, the first one that repeats is saved" (plan: [Crash?; 12])
    with scenarios {
  with_parser(crash_as_planned, () => expect_first_repeating_case_is_saved(plan))
}

test "a failure's tenth case is tried, but not its eleventh" with scenarios {
  with_parser(crash_as_planned, () => {
    flukes = each(9, 10)
    var plan = List<Crash?>()
    for at in 0..alike.size {
      plan.push(if at < flukes { Crash.fluke } else { Crash.real })
    }

    expect_first_repeating_case_is_saved(plan)
  })
}

test "an interruption saves the case that was being shrunk" with scenarios {
  with_parser(crash_as_planned, () => {
    plan_crash(case_bytes(1, 2), :fluke)
    plan_crash(case_bytes(1, 4), :real)

    // Case 2 takes the attaches from the 5th to the 12th, and case 4 those up to the 113th.
    (attaches, which, number) = each((8, "first", 2), (50, "such as", 4))
    process = start_command("run --parser custom --seed 1 --cases 4 --addresses 1")
    for _ in 0..1000 {
      if Exec.calls.count(words => words[0] == "custom") < attaches { _ = tasks.sleep(1ms) }
    }

    process.signal(:int)
    expect process.wait_for_exit(20s) == 130
    expect process.stdout().contains("2 cases, {which} case {number} at address 1, partly shrunk")
    expect read_file_bytes("findings/seed-1-case-{number}.bin") == case_bytes(1, number)
    expect_log_is_of("findings/seed-1-case-{number}.bin")
  })
}

fn assert_as_planned(bytes: [u8]) -> u8 {
  if not is_planned_crash(bytes) { return right_answer(bytes) }
  say("p.c:7: Assertion failed on {bytes.size} bytes\n")
  3
}

test "a fluke with a signature gives way to a case with another label" with scenarios {
  with_parser(assert_as_planned, () => {
    plan_crash(case_bytes(1, 1), :fluke)
    plan_crash(case_bytes(1, 2), :real)
    expect run_command("run --parser custom --seed 1 --cases 2 --addresses 1").stdout.contains("""
      FAILED: crashed with exit code 3: p.c:7: Assertion failed on N bytes
        2 cases (0 valid), such as case 2 at address 1, already minimal at 6 bytes
        findings/seed-1-case-2.bin
      1 finding
      """)

    expect noted("findings/seed-1-case-2.bin", "label") == descriptor.Label.wrong_length.phrase
    expect read_file("findings/seed-1-case-2.log") == "p.c:7: Assertion failed on 6 bytes\n"
  })
}

test "a check that's a fluke gives way to a later one, which keeps an earlier reproducer"
    with scenarios {
  with_parser(crash_as_planned, () => {
    plan_crash(check_bytes(8), :fluke)
    plan_crash(check_bytes(9), :real)
    write_file("findings/check-9.bin", "an earlier reproducer")
    expect run_command("run --parser custom --seed 1 --cases 1 --addresses 1").stdout.contains(
      "  2 checks, such as check 9 at address 1, already minimal at 7 bytes\n"
        + "  findings/check-9-2.bin\n"
    )
  })
}
