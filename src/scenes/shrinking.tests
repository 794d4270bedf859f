// A reproducer fails as its case did, and at the same address.
import server/scenarios { run_command }
import ../main { with_parser, with_tool }
import ./results { failures_in, saved_files }
import ./stock_parsers {
  case_bytes, crash_only_on, expect_log_is_of, hang, own_address, remark, right_answer, say,
}

test "each reproducer fails again in the same way" with scenarios {
  with_tool(() => {
    name = each("crashes_or_hangs", "ignores_length", "rejects_all")
    output = run_command("run --parser {name} --seed 2 --cases 60").stdout
    replays = saved_files(output).map(file => run_command("replay {file} --parser {name}").stdout)
    expect replays.size > 0 and failures_in(replays.join("")) == failures_in(output)
  })
}

table Ending  | phrase: Str {
  configuring | "configured"
  exiting_3   | "crashed with exit code 3 on"
  exiting_4   | "crashed with exit code 4 on"
  aborting    | "crashed with signal 6 on"
  faulting    | "crashed with signal 11 on"
  hanging     | "hung on"
}

fn end_by(ending: Ending) -> u8 {
  match ending {
    :configuring => {}
    :exiting_3 => return 3
    :exiting_4 => return 4
    :aborting => Signals.exit_with_signal(:abrt)
    :faulting => Signals.exit_with_signal(:segv)
    :hanging => return hang()
  }

  0
}

// Fuzzes the test's parser, which ends in this way on case 1 and on its cuts down to 20 bytes.
// Checks the finding, and returns the audit's lines.
fn expect_shrunk_to_20_bytes(ending: Ending) -> Text {
  failure =
    "FAILED: {ending.phrase} a descriptor with a record that runs past the end of its parent"
  result = run_command("run --parser custom --seed 1 --cases 1 --addresses 1")
  expect result.exit_code == 1
  expect run_command("replay findings/seed-1-case-1.bin --parser custom").stdout == "{failure}\n"
  result.stdout.strip_prefix("""
    seed 1
    tried 1 case, 0 of them valid
    {failure}
      1 case, first case 1 at address 1, shrunk from 30 bytes to 20
      findings/seed-1-case-1.bin
    1 finding

    """)
    else panic("{result.stdout}")
}

const all_57_released = """
  addresses: 57 claimed = 0 configured + 57 released
  audit passed: 0 configured and 1 in the pool

  """

fn crash_on_20_bytes_and_hang_on_12(bytes: [u8]) -> u8 {
  if bytes.size >= 20 { 3 } else if bytes.size == 12 { hang() } else { right_answer(bytes) }
}

test "a crash isn't shrunk into a hang" with scenarios {
  with_parser(crash_on_20_bytes_and_hang_on_12, () => {
    expect expect_shrunk_to_20_bytes(:exiting_3) == all_57_released
  })
}

fn end_by_size(long: Ending, short: Ending, bytes: [u8]) -> u8 {
  say(remark(bytes))
  end_by(if bytes.size >= 20 { long } else { short })
}

test "no way of failing is shrunk into another" with scenarios {
  (long, short) = (each(Ending.all), each(Ending.all))
  if long == short { return }
  with_parser(
    bytes => end_by_size(long, short, bytes),
    () => {
      audit = expect_shrunk_to_20_bytes(long)
      expect_log_is_of("findings/seed-1-case-1.bin")
      if long != :configuring and short != :configuring { expect audit == all_57_released }
    },
  )
}

fn crash_at_address_3(bytes: [u8]) -> u8 {
  if own_address() == "3" { 70 } else { right_answer(bytes) }
}

test "a failure at one address is shrunk at that address" with scenarios {
  with_parser(crash_at_address_3, () => {
    output = run_command("run --parser custom --seed 1 --cases 4").stdout
    [file] = saved_files(output) else panic("{output}")
    expect output.contains("at address 3, shrunk from")
    expect run_command("replay {file} --parser custom --address 3").exit_code == 1
    expect run_command("replay {file} --parser custom").exit_code == 0
  })
}

test "a case that can't be shrunk says so" with scenarios {
  with_parser(
    bytes => crash_only_on(case_bytes(1, 2), bytes),
    () => {
      expect run_command("run --parser custom --seed 1 --cases 2").stdout
        .contains("already minimal at 6 bytes")
    },
  )
}
