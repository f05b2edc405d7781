// A loop of tail calls that makes no new type has to take no more memory as it goes on. This only
// sees the whole program's peak, so it's a script of its own.
import random
import tagless { Call, Memory, Type, null }
import unix

const max_growth = 4 << 20
const vector: Type = :reference(:repeat(3, :number))

fn peak_bytes() -> Int {
  :ok(_, _, peak) = Process.resource_usage() else panic("the peak can't be read")
  peak
}

// Makes ten million calls through a table of 3,000 plain functions.
fn call_through_table(call: fn(edit Memory, Call, [u64])) {
  var memory = Memory.new([], 60), rng = random.new(1)
  sites = List.filled_by(3000, at => {
    memory.add_call(none, memory.add_function("f{at}", [], [("vector", vector)]), [])
  })

  memory.enter(sites[0], [null])
  for n in u64(1)..=10_000_000 {
    memory.make_room(3)
    address = memory.allocate([n, n, n])
    call(edit memory, sites[rng.below(sites.size)], [address])
  }

  if memory.collect().frames != 1
      or memory.words_at(memory.locals(0)[0], memory.used()) != [10_000_000; 3] {
    panic("the loop has kept the wrong words")
  }
}

// Whether the peak has stayed near what it was.
fn is_level(name: Str, before: Int) -> Bool {
  growth = peak_bytes() - before
  if growth > max_growth { Console.print("{name} took {growth >> 20} MB more") }
  growth <= max_growth
}

fn main() -> u8 {
  call_through_table((edit memory, site, locals) => {
    memory.leave()
    memory.enter(site, locals)
  })

  before = peak_bytes()
  call_through_table((edit memory, site, locals) => memory.tail_call(site, locals))
  if is_level("a loop through a table", before) { 0 } else { 1 }
}
