// A loop of tail calls that makes no new type has to take no more memory as it goes on. This only
// sees the whole program's peak, so it's a script of its own.
import random
import tagless { Call, Memory, Type, null }
import unix

const max_growth = 4 << 20
const vector: Type = :reference(:repeat(3, :number))

fn peak_bytes() -> Int {
  :ok(_, _, peak) = Process.resource_usage() else panic("the peak can't be read")
  peak
}

// Makes ten million calls through a table of 3,000 plain functions.
fn call_through_table(call: fn(edit Memory, Call, [u64])) {
  var memory = Memory.new([], 60), rng = random.new(1)
  sites = List.filled_by(3000, at => {
    memory.add_call(none, memory.add_function("f{at}", [], [("vector", vector)]), [])
  })

  memory.enter(sites[0], [null])
  for n in u64(1)..=10_000_000 {
    memory.make_room(3)
    address = memory.allocate([n, n, n])
    call(edit memory, sites[rng.below(sites.size)], [address])
  }

  if memory.collect().frames != 1
      or memory.words_at(memory.locals(0)[0], memory.used()) != [10_000_000; 3] {
    panic("the loop has kept the wrong words")
  }
}

// Each function has `arity` type parameters, which its local doesn't mention. A call passes some of
// them on, and draws the other arguments from a fixed list. So no call makes a new type, though few
// turns have the same site and the same arguments.
type Drawn { memory: Memory, rng: random.Rng, sites: List<List<Site>>, newest: Int }

data Site { call: Call, callee: Int }

fn Drawn.new(arity: Size, has_callers: Bool) -> Drawn {
  var memory = Memory.new([], 60), rng = random.new(2)
  parameters = List.filled_by(arity, at => "T{at}")
  functions = List.filled_by(200, at => {
    memory.add_function("f{at}", parameters, [("vector", vector)])
  })

  sites = functions.map(caller => List.filled_by(20, _ => {
    callee = rng.below(functions.size)
    arguments: List<Type> = List.filled_by(arity, _ => if has_callers and rng.below(4) > 0 {
      Type.parameter(parameters[rng.below(arity)])
    } else {
      Type.repeat(rng.below(500), :number)
    })

    from = if has_callers { some(caller) } else { none }
    Site { call: memory.add_call(from, functions[callee], arguments), callee }
  }))

  memory.enter(memory.add_call(none, functions[0], List.filled(arity, Type.number)), [null])
  Drawn { memory, rng, sites, newest: 0 }
}

fn Drawn.any_site(edit self) -> Site {
  @rng.choice(@sites[@newest]) else panic("each function has sites")
}

// Each turn makes an ordinary call, which may collect, and then a tail call.
fn Drawn.run(edit self, turns: Int) {
  for _ in 0..turns {
    @memory.enter(@any_site().call, [null])
    @memory.make_room(15)
    @memory.leave()

    site = @any_site()
    @memory.tail_call(site.call, [@memory.allocate([7; 15])])
    @newest = site.callee
  }
}

// Whether the peak has stayed near what it was.
fn is_level(name: Str, before: Int) -> Bool {
  growth = peak_bytes() - before
  if growth > max_growth { Console.print("{name} took {growth >> 20} MB more") }
  growth <= max_growth
}

fn main() -> u8 {
  call_through_table((edit memory, site, locals) => {
    memory.leave()
    memory.enter(site, locals)
  })

  without_tail_calls = peak_bytes()
  call_through_table((edit memory, site, locals) => memory.tail_call(site, locals))
  var results: List<Bool> = [is_level("a loop through a table", without_tail_calls)]

  for arity in 0..3 {
    for has_callers in [false, true] {
      var drawn = Drawn(arity, has_callers)
      drawn.run(20_000)
      before = peak_bytes()
      drawn.run(1_000_000)
      results.push(is_level("a drawn loop (arity {arity}, callers: {has_callers})", before))
    }
  }

  if results.has(false) { 1 } else { 0 }
}
