// An interpreter asks for an offset at each read of a field, so an ask has to be quick.
import tagless { Definition, Member, Memory, NoLayout, Type }

// A busy machine can slow any one run.
const tries = 3

fn named(name: Str) -> Type { :named(name, []) }

// This gives up soon after the limit, since slow asks could take minutes.
fn time_asks<E>(count: Int, limit: Duration, ask: fn(Int) fails E) -> Duration {
  started = Clock.monotonic()
  for done in 0..count {
    ask(done)
    if done % 100 == 0 and Clock.monotonic() - started > limit { break }
  }

  Clock.monotonic() - started
}

fn is_quick<E>(name: Str, limit: Duration, measure: fn(Duration) -> Duration fails E) -> Bool {
  for _ in 0..tries {
    if measure(limit) <= limit { return true }
  }

  Console.print("{name} took more than {limit.ms()} ms")
  false
}

fn check(offset: Size, wanted: Int) {
  if offset != wanted { panic("an offset is {offset}, and not {wanted}") }
}

fn time_to_ask_again(case: Str, field: Str, wanted: Int, limit: Duration) -> Duration {
  expr = named("Expr")
  operands: Type =
    :record([("left", :reference(expr)), ("right", :reference(expr)), ("line", :number)])
  cases: List<Member> = List.filled_by(200, at => ("op_{at}", operands))
  var memory = Memory.new([Definition { name: "Expr", body: :variant(cases) }], 0)
  time = time_asks(1_000_000, limit, _ => check(memory.offset_of(expr, [case, field]), wanted))
  _ = memory.offset_of(expr, ["op_200"]) catch NoLayout.no_member("op_200") { return time }
  panic("op_200 has an offset")
}

fn time_to_ask_for_each(limit: Duration) -> Duration {
  fields: List<Member> = List.filled_by(30_000, at => ("m{at}", Type.number))
  var memory = Memory.new([Definition { name: "Wide", body: :record(fields) }], 0)
  time_asks(fields.size, limit, at => check(memory.offset_of(named("Wide"), [fields[at].0]), at))
}

fn main() -> u8 {
  results = [
    is_quick("a million asks for op_0", 1s, limit => time_to_ask_again("op_0", "right", 2, limit)),
    is_quick("the same for op_199", 1s, limit => time_to_ask_again("op_199", "line", 3, limit)),
    is_quick("asking for each of 30,000 fields", 1s, limit => time_to_ask_for_each(limit)),
  ]

  if results.has(false) { 1 } else { 0 }
}
