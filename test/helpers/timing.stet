// Times the scripts' work.

// Does the work, and prints how long it took. It panics if that's over the limit.
pub fn timed<T, E>(name: Str, limit: Duration?, work: fn() -> T fails E) -> T {
  started = Clock.monotonic()
  answer = work()
  took = Clock.monotonic() - started
  Console.print("{name}: {took.ms()} ms")
  if limit is some(most) and took > most { panic("it took too long") }
  answer
}
