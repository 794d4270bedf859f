fn elapsed_after(steps: [Duration]) -> Duration {
  var now = Clock.monotonic()
  var stopwatch = Stopwatch.new(now)
  for step in steps {
    now += step
    stopwatch.tick(now)
  }

  stopwatch.elapsed
}

test "the time that the fuzzer runs counts in full, and a suspension doesn't count" (
  stretches: List<(u8, u32)>,
) {
  var steps = List<Duration>(), running = 0s
  for (tenths, suspension) in stretches {
    step = 100us * (tenths % 111)
    steps.extend([step, 21ms + 1ms * suspension])
    running += step
  }

  expect elapsed_after(steps) == running
}

test "time still passes if every tick is late" {
  expect elapsed_after(List.filled(51, each(21ms, 1h))) == 1s
}

test "a file call that times out with no suspension isn't tried again" {
  var tries = 0
  expect despite_suspension(() => {
    tries += 1
    _ = tasks.sleep(30s)
    if tries == 1 { fail io.error("stalled", :busy) }
  }) fails io.Error { reason: :busy, .. }
}
