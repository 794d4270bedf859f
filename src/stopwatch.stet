// Measures the time for which the fuzzer has really been running. While it's suspended, it neither
// feeds nor reads its parsers, so no time limit may go by the system's clock.
//
// SIGSTOP can't be caught, and a frozen container gets no signal at all. So the owner ticks the
// stopwatch often, and a tick that comes late shows that the fuzzer wasn't running.
import io
import tasks

// The owner mustn't wait for longer than this between ticks.
pub const tick_interval = 10ms
const max_step = 20ms

pub type Stopwatch {
  pub readonly elapsed: Duration = 0s,
  last_tick: MonotonicTime,
  was_late: Bool = false,
}

pub fn Stopwatch.new(now: MonotonicTime) -> Stopwatch { Stopwatch { last_tick: now } }

pub fn Stopwatch.tick(edit self, now: MonotonicTime) {
  step = now - @last_tick
  is_late = step > max_step

  // On an overloaded machine every tick may be late, and a hang still has to be timed out.
  @elapsed += if not is_late { step } else if @was_late { max_step } else { 0s }
  (@last_tick, @was_late) = (now, is_late)
}

// The standard library gives a start or a file call 30 seconds by the system's clock, and then
// fails it as busy. Returns whether a suspension took most of those, so that the call deserves
// another try.
pub fn was_mostly_suspended(began: MonotonicTime, running_time: Duration) -> Bool {
  Clock.monotonic() - began - running_time > 15s
}

// Runs `work`, and runs it again whenever a suspension makes one of its file calls time out.
pub fn despite_suspension<R>(work: fn() -> R fails io.Error) -> R {
  loop {
    began = Clock.monotonic()
    var failure: io.Error? = none
    (done, running_time) = tasks.race(
      () => some(work()) catch e {
        failure = e
        none
      },
      time_until_canceled,
    )

    if take done is some(value) { return value }
    e = failure else panic("the work has failed")
    if not (e.reason is :busy and was_mostly_suspended(began, running_time)) { fail e }
  }
}

fn time_until_canceled() -> Duration {
  var stopwatch = Stopwatch.new(Clock.monotonic())
  while tasks.sleep(tick_interval) is :woke { stopwatch.tick(Clock.monotonic()) }
  stopwatch.elapsed
}
