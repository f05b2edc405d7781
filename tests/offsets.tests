// Asks one memory for many offsets, in types that are much alike, and compares each answer with one
// that's worked out afresh.
import random
import tagless { Definition, Member, Memory, NoLayout, Type }
import ../src/samples { generic, t }
import ./plain

// There are few names, so that types often differ only in which member has which.
const names: List<Text> = ["a", "b", "c"]
const definition_count = 4

// A type may use the first `defined` definitions.
fn any_type(edit rng: random.Rng, depth: Int, leaf: Type, defined: Int) -> Type {
  if depth == 0 { return leaf }

  match rng.below(8) {
    0 => :repeat(rng.below(3), leaf)
    1 | 2 => :record(any_members(edit rng, depth - 1, leaf, defined))
    3 => :variant(any_members(edit rng, depth - 1, leaf, defined))
    _ if defined > 0 =>
      :named("D{rng.below(defined)}", [any_type(edit rng, depth - 1, leaf, defined)])
    else => leaf
  }
}

fn any_members(edit rng: random.Rng, depth: Int, leaf: Type, defined: Int) -> List<Member> {
  var shuffled = copy names
  rng.shuffle(edit shuffled)
  shuffled.first_items(2 + rng.below(2))
    .map(name => (name, any_type(edit rng, depth, leaf, defined)))
}

fn plain_offset(definitions: [Definition], of: Type, path: [Str]) -> Int fails NoLayout {
  name = path.first() else return 0
  match of {
    :named(defined, arguments) =>
      plain_offset(definitions, plain.unfold(definitions, defined, arguments), path)
    :record(members) | :variant(members) => {
      at = members.find_where(member => member.0 == name) else fail :no_member(name)
      start = if of is :record(_) { plain.size_of(definitions, :record(members[..at])) } else { 1 }
      start + plain_offset(definitions, members[at].1, path[1..])
    }
    else => fail :no_member(name)
  }
}

test "an offset is the one that the descriptions give, whatever has been asked before" (seed: u32) {
  var rng = random.new(seed)
  definitions =
    List.filled_by(definition_count, at => generic("D{at}", any_type(edit rng, 2, t(), at)))
  types = List.filled_by(20, _ => any_type(edit rng, 2, :number, definition_count))
  var memory = Memory.new(definitions, 0)
  for _ in 0..100 {
    of = types[rng.below(types.size)]
    path = List.filled_by(rng.below(4), _ => names[rng.below(names.size)][..])
    wanted = plain_offset(definitions, of, path) catch NoLayout.no_member(name) {
      expect memory.offset_of(of, path) fails NoLayout.no_member(name)
      continue
    }

    expect memory.offset_of(of, path) == wanted
  }
}
