// An interpreter asks for an offset at each read of a field, so an ask has to be quick.
import random
import tagless { Definition, Member, Memory, NoLayout, Type }
import ./support/timing { is_quick }

const narrow = 4
const wide = 4000
const drawn_asks = 50_000

// Cache misses make a wide type a little slower. Work for each member takes far longer.
const max_slowdown = 10

// This limits each run of asks that has no narrow type to be compared with.
const max_time = 1s

fn named(name: Str) -> Type { :named(name, []) }

// This gives up soon after the limit, since slow asks could take minutes.
fn time_asks<E>(count: Int, limit: Duration, ask: fn(Int) fails E) -> Duration {
  started = Clock.monotonic()
  for done in 0..count {
    ask(done)
    if done % 100 == 0 and Clock.monotonic() - started > limit { break }
  }

  Clock.monotonic() - started
}

fn check(offset: Size, wanted: Int) {
  if offset != wanted { panic("an offset is {offset}, and not {wanted}") }
}

fn time_to_ask_again(case: Str, field: Str, wanted: Int) -> Duration {
  expr = named("Expr")
  operands: Type =
    :record([("left", :reference(expr)), ("right", :reference(expr)), ("line", :number)])
  cases: List<Member> = List.filled_by(200, at => ("op_{at}", operands))
  var memory = Memory.new([Definition { name: "Expr", body: :variant(cases) }], 0)
  time = time_asks(1_000_000, max_time, _ => check(memory.offset_of(expr, [case, field]), wanted))
  _ = memory.offset_of(expr, ["op_200"]) catch NoLayout.no_member("op_200") { return time }
  panic("op_200 has an offset")
}

fn time_to_ask_for_each() -> Duration {
  fields: List<Member> = List.filled_by(30_000, at => ("m{at}", Type.number))
  var memory = Memory.new([Definition { name: "Wide", body: :record(fields) }], 0)
  time_asks(fields.size, max_time, at => check(memory.offset_of(named("Wide"), [fields[at].0]), at))
}

// How an ask gets to the definition that has the members.
type Route = by_name | as_argument | as_field | by_any_alias | along_aliases

// `Body<T>` has `width` members. There are as many fields and aliases that lead to it.
fn definitions_of(width: Int, is_variant: Bool) -> List<Definition> {
  t: Type = :parameter("T")
  members: List<Member> = List.filled_by(width, at => ("m{at}", t))
  fields: List<Member> = List.filled_by(width, at => ("m{at}", body()))
  var definitions: List<Definition> = [
    Definition {
      name: "Body",
      parameters: ["T"],
      body: if is_variant { :variant(members) } else { :record(members) },
    },
    Definition { name: "Box", parameters: ["T"], body: :record([("item", t)]) },
    Definition { name: "Outer", body: :record(fields) },
    Definition { name: "Link{width}", body: body() },
  ]

  for at in 0..width {
    definitions.push(Definition { name: "Alias{at}", body: body() })
    definitions.push(Definition { name: "Link{at}", body: named("Link{at + 1}") })
  }

  definitions
}

fn body() -> Type { :named("Body", [:number]) }

// Returns a type, the path from it to a Body, and that Body's offset.
fn Route.start(self, turn: Int, body_size: Int) -> (Type, List<Text>, Int) {
  match self {
    :by_name => (body(), [], 0)
    :as_argument => (:named("Box", [body()]), ["item"], 0)
    :as_field => (named("Outer"), ["m{turn}"], turn * body_size)
    :by_any_alias => (named("Alias{turn}"), [], 0)
    :along_aliases => (named("Link{turn}"), [], 0)
  }
}

// Asks for members at random, once their types have been measured. Half of them don't exist.
fn time_drawn_asks(width: Int, is_variant: Bool, route: Route, limit: Duration) -> Duration {
  var memory = Memory.new(definitions_of(width, is_variant), 0), rng = random.new(1)
  body_size = memory.size_of(body())
  for turn in 0..width { _ = memory.size_of(route.start(turn, body_size).0) }

  time_asks(drawn_asks, limit, _ => {
    (start, path, offset) = route.start(rng.below(width), body_size)
    member = rng.below(2 * width)
    names = path + ["m{member}"]
    found = memory.offset_of(start, names.map(name => name[..])) catch NoLayout.no_member(_) {
      if member < width { panic("m{member} wasn't found") }
      return
    }

    check(found, offset + if is_variant { 1 } else { member })
  })
}

fn main() -> u8 {
  var results: List<Bool> = [
    is_quick("a million asks for op_0", max_time, () => time_to_ask_again("op_0", "right", 2)),
    is_quick("the same for op_199", max_time, () => time_to_ask_again("op_199", "line", 3)),
    is_quick("asking for each of 30,000 fields", max_time, () => time_to_ask_for_each()),
  ]

  for route in Route.all {
    for is_variant in [false, true] {
      name = "a wide {if is_variant { "variant" } else { "record" }}, {route.name},"
      most = time_drawn_asks(narrow, is_variant, route, 10s) * max_slowdown
      results.push(is_quick(name, most, () => time_drawn_asks(wide, is_variant, route, most)))
    }
  }

  if results.has(false) { 1 } else { 0 }
}
