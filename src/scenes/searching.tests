// What a run tries, what it finds, and how many parsers it runs at once.
import io
import tasks
import server/scenarios { read_file, read_file_bytes, run_command }
import ../main { FewJobs, count_labeled, with_parser, with_tool }
import ./planned_crashes { crash_as_planned, plan_crash }
import ./results { case_line, check_line, failures_in, noted, saved_files, tried_count }
import ./stock_parsers { case_bytes, check_bytes, crash_only_on, expect_log_is_of, own_address }

test "a correct parser has no findings, even with more good devices than addresses" with scenarios {
  with_tool(() => {
    valid = count_labeled(:valid, 1, 60)
    result = run_command("run --parser correct --seed 1 --cases 60 --addresses 3")
    expect result.exit_code == 0 and valid > 3
    [seed, tried, checked, findings, addresses, audit] =
      result.stdout.lines() else panic("{result.stdout}")
    expect seed == "seed 1" and checked == "tried 18 checks" and findings == "0 findings"
    expect tried == "tried 60 cases, {valid} of them valid"
    expect addresses == "addresses: 78 claimed = {valid} configured + {78 - valid} released"
    expect audit.starts_with("audit passed")
  })
}

test "crashes, hangs and wrong answers are all findings" with scenarios {
  with_tool(() => {
    buggy = run_command("run --parser crashes_or_hangs --seed 1 --cases 40")
    expect buggy.exit_code == 1 and buggy.stdout.contains("audit passed")
    expect failures_in(buggy.stdout) == [
      "crashed with exit code 70 on a descriptor with a string that isn't UTF-8",
      "hung on a descriptor whose records nest too deeply",
    ]
    expect failures_in(run_command("run --parser ignores_length --seed 1 --cases 40").stdout)
      == ["configured a descriptor whose declared length isn't its byte count"]
    expect failures_in(run_command("run --parser rejects_all --seed 1 --cases 40").stdout)
      == ["rejected a valid descriptor"]
  })
}

test "a run without a seed prints one that repeats it" with scenarios {
  with_tool(() => {
    first = run_command("run --parser ignores_length --cases 20 --jobs 1")
    expect run_command(
      "run --parser ignores_length --cases 20 --jobs 1 --{first.stdout.lines()[0]}"
    ) == first
    expect run_command("run --parser correct --cases 1").stdout.lines()[0]
      != first.stdout.lines()[0]
  })
}

test "the largest seed reaches the parser and the finding whole" with scenarios {
  with_parser(
    bytes => crash_only_on(case_bytes(u64.max_value(), 2), bytes),
    () => {
      seed = u64.max_value()
      output = run_command("run --parser custom --seed {seed} --cases 2").stdout
      expect output.starts_with("seed {seed}\n")
      expect read_file_bytes("findings/seed-{seed}-case-2.bin") == case_bytes(seed, 2)
      expect read_file("findings/seed-{seed}-case-2.txt") is some(note)
        and note.contains("seed: {seed}\ncase: 2\n")
    },
  )
}

type CheckNumber = Int where 1 <= it <= 18

test "whichever check a parser fails, so does the run" (
  number: CheckNumber,
  jobs: FewJobs,
  is_fast: Bool,
) with scenarios {
  with_parser(crash_as_planned, () => {
    plan_crash(check_bytes(number), :real)
    option = if is_fast { "--fail-fast" } else { "" }
    result = run_command("run --parser custom --seed 1 --cases 3 --jobs {jobs} {option}")
    file = "findings/check-{number}.bin"
    expect result.exit_code == 1 and saved_files(result.stdout) == [file[..]]
    expect result.stdout.contains("  1 check, first check {number} at address ")
    expect read_file_bytes(file) == check_bytes(number)
    expect noted(file, "check") == "{number}"
    expect_log_is_of(file)

    expect case_line(result.stdout) == "tried 3 cases, 1 of them valid"
    line = check_line(result.stdout)
    tried = tried_count(line)
    expect line == "tried {tried.with_noun("check", "checks")}"
    expect if not is_fast {
      tried == 18
    } else if jobs == 1 {
      tried == number
    } else {
      tried >= number
    }
  })
}

test "the findings don't depend on how many parsers run at once" with scenarios {
  with_tool(() => {
    run = "run --parser crashes_or_hangs --seed 3 --cases 60"
    slow = saved_files(run_command("{run} -j 1 --addresses 1 -o slow").stdout)
    fast = saved_files(run_command("{run} -j 16 --addresses 16 -o fast").stdout)
    expect slow.size == 2
      and slow.map(file => file.replace("slow", "fast")) == fast.map(file => copy file)
    expect slow.map(file => read_file_bytes(file)) == fast.map(file => read_file_bytes(file))
  })
}

// Configures anything, slowly. It records under crowds/ how many copies were running as it began.
fn count_copies() -> u8 {
  marker: Path = "running/at-{own_address()}"
  {
    io.make_folders("running")
    io.make_folders("crowds")
    io.save(marker, "")
    io.save("crowds/{io.list_names("running").count(name => name.starts_with("at-"))}", "")
    _ = tasks.sleep(200ms)
    io.remove(marker)
  } catch e {
    panic("{e}")
  }

  0
}

fn largest_crowd() -> Int? {
  List.filled_by(9, size => size).last_where(size => read_file("crowds/{size}") is not none)
}

test "with one job, findings at two addresses are shrunk one at a time" with scenarios {
  with_parser(
    _ => count_copies(),
    () => {
      result = run_command("run --parser custom --seed 1 --cases 2 --addresses 2 --jobs 1")
      expect largest_crowd() == 1
      expect result.exit_code == 1 and result.stdout == """
        seed 1
        tried 2 cases, 0 of them valid
        FAILED: configured a descriptor with a record that runs past the end of its parent
          1 case, first case 1 at address 1, shrunk from 30 bytes to 9
          findings/seed-1-case-1.bin
        FAILED: configured a descriptor whose declared length isn't its byte count
          1 case, first case 2 at address 2, shrunk from 6 bytes to 4
          findings/seed-1-case-2.bin
        2 findings
        addresses: 9 claimed = 9 configured + 0 released
        audit passed: 2 configured and 0 in the pool

        """
    },
  )
}

test "a whole run has as many parsers at once as --jobs and the pool allow, and no more"
    with scenarios {
  with_parser(
    _ => count_copies(),
    () => {
      (jobs, addresses) = (each(1..=3), each(2, 8))
      output = run_command(
        "run --parser custom --seed 1 --cases 30 -j {jobs} --addresses {addresses}"
      ).stdout
      expect failures_in(output).size > 3 and largest_crowd() == min(jobs, addresses)
    },
  )
}
