// How the large trials check an answer and time their work.

pub fn ensure(holds: Bool, what: Str) {
  if not holds { panic("it isn't true that {what}") }
}

// Runs a trial and prints how long it took, which has to be under the limit if there is one.
pub fn timed<E>(name: Str, limit: Duration?, trial: fn() fails E) fails E {
  started = Clock.monotonic()
  trial()
  elapsed = Clock.monotonic() - started
  Console.print("{name} took {elapsed}")
  if limit is some(allowed) { ensure(elapsed < allowed, "{name} takes under {allowed}") }
}
