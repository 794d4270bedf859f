// These tests run the real main on a simulated machine.
import server/scenarios { run_command, start_command }

fn with_tool(scene: fn()) { scenarios.run(main, autostart: false, scene) }

test "generate writes a case's bytes" with scenarios {
  with_tool(() => {
    process = start_command("generate 18446744073709551615 3")
    expect process.wait_for_exit(1m) == 0
    expect process.stdout_bytes() == generator.generate(u64.max_value(), 3).bytes
  })
}

test "a number that is out of range is refused" with scenarios {
  with_tool(() => {
    for arguments in ["generate 1 0", "generate -1 1", "generate 18446744073709551616 1"] {
      expect run_command(arguments).exit_code == 2
    }
  })
}
