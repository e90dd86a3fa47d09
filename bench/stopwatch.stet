// Times calls by name, for the benchmarks and for the scripts in test/.

pub type Stopwatch { times: Map<Text, List<Duration>> = Map() }

pub fn Stopwatch.new() -> Stopwatch { Stopwatch {} }

pub fn Stopwatch.time<T: Owned, E>(edit self, name: Str, work: fn() -> T fails E) -> T fails E {
  start = Clock.monotonic()
  answer = work()
  spent = Clock.monotonic() - start
  @times.get_or_insert(name, []).push(spent)
  answer
}

// Returns the names in the order that they were first timed.
pub fn Stopwatch.names(self) -> List<Text> { @times.keys() }

// The best of several rounds is the one to compare, since the machine may be busy.
pub fn Stopwatch.best(self, name: Str) -> Duration {
  @times[name].min() else panic("each name has been timed")
}

pub fn Stopwatch.total(self, name: Str) -> Duration {
  var total = 0s
  for spent in @times[name] { total += spent }
  total
}
