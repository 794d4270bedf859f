// The time for which the fuzzer is suspended doesn't count toward any of its limits.
import exec
import tasks
import server/scenarios { run_command, start_command, write_file }
import ../main { with_tool }

// How long the fuzzer runs before it's suspended, in ms, and for how long.
data Pause { after: u8, length: PauseLength }

table PauseLength | time: Duration {
  blink           | 100ms
  moment          | 2s
  minute          | 1m
  night           | 10h
}

test "whenever and however long the fuzzer is suspended, its result is the same" (
  pauses: [Pause; 6],
  is_replay: Bool,
  hangs: Bool,
) with scenarios {
  with_tool(() => {
    // It writes more than a pipe holds, so it only gets on while the fuzzer does.
    trace = exec.ScriptStep.stderr("trace ".repeat(20_000))
    work: exec.ScriptStep = :sleep(if hangs { 1000h } else { 20ms })
    Exec.register("tracing", exec.Script { steps: [:read_to_end, trace, work, trace], code: 65 })
    write_file("x", "")
    action = if is_replay { "replay x" } else { "run --seed 1 --cases 2 --jobs 1" }
    command = "{action} --parser tracing --timeout 150ms"
    plain = run_command(command)
    expect plain.exit_code == if hangs { 1 } else { 0 }

    process = start_command(command)
    for pause in pauses {
      _ = tasks.sleep(1ms * pause.after / 4)
      process.signal(:stop)
      _ = tasks.sleep(pause.length.time)
      process.signal(:cont)
    }

    expect process.wait_for_exit(1m) == plain.exit_code
    expect process.stdout() == plain.stdout
  })
}

test "a suspension doesn't use up the wait for a process that's slow to die" with scenarios {
  with_tool(() => {
    Exec.register_once("correct", exec.Script { steps: [:sleep(500ms)], code: 65 })
    process = start_command("run --parser correct --seed 1 --cases 1")
    _ = tasks.sleep(200ms)
    Exec.orphans.push(exec.Orphan { pid: 999, is_running: true })
    _ = tasks.sleep(1s)
    process.signal(:stop)
    _ = tasks.sleep(1h)
    process.signal(:cont)

    (delay, exit_code) = each((8s, 0), (11s, 2))
    _ = tasks.sleep(delay)
    Exec.orphans.clear()
    expect process.wait_for_exit(1m) == exit_code
  })
}
