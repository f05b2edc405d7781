// How the scripts measure a time, and limit one.
import tagless { Memory }

pub fn time_of<E>(work: fn() fails E) -> Duration {
  started = Clock.monotonic()
  work()
  Clock.monotonic() - started
}

// Collects three times, checks what each copied, prints the times and returns the shortest. The
// first collection meets the garbage and new memory, and the third is the steady state.
pub fn time_collections(
  name: Str,
  edit memory: Memory,
  objects: Int,
  words: Int,
) -> ignorable Duration {
  times = List.filled_by(3, _ => time_of(() => {
    report = memory.collect()
    if report.objects_copied != objects or report.words_copied != words {
      panic("{name}: the wrong objects were copied\n{report}")
    }
  }))

  Console.print("{name.pad_end(40)} first {times[0].ms()} ms, third {times[2].ms()} ms")
  times.min() else panic("there are three")
}

// Whether any try is within the limit, since a busy machine can slow any one of them.
pub fn is_quick<E>(
  name: Str,
  limit: Duration,
  measure: fn() -> Duration fails E,
  tries: Int = 3,
) -> Bool {
  for _ in 0..tries {
    if measure() <= limit { return true }
  }

  Console.print("{name} took more than {limit.ms()} ms")
  false
}
