// For the scripts that check answers and time jobs at a real size.

pub fn check(is_right: Bool) {
  if not is_right { panic("wrong answer") }
}

// Runs a job a step at a time, and prints how long it took. It panics soon after the job has taken
// longer than `limit`.
pub fn time<E>(job: Str, limit: Duration, steps: Int, step: fn(Int) fails E) fails E {
  start = Clock.monotonic()
  for index in 0..steps {
    step(index)
    if index % 1024 == 0 and Clock.monotonic() - start > limit { panic("{job} is too slow") }
  }

  taken = Clock.monotonic() - start
  speed = if steps == 1 { "{taken.ms()} ms" } else { "{taken.micros() * 1000 / steps} ns each" }
  Console.print("{job.pad_end(50)} {speed}")
}
