// A slow collector that says what's right. It writes out every type in full, remembers nothing, and
// calls none of the package's code. It expects a heap that agrees with its types. `captures` has
// the type that each code captures, from code 1.
import tagless { Definition, Type }

pub fn substitute(written: Type, names: [Text], arguments: [Type]) -> Type {
  match written {
    :number | :closure | :unknown => written
    :parameter(name) => arguments[names.find(name) else panic("it's in scope")]
    :reference(target) => :reference(substitute(target, names, arguments))
    :array(item) => :array(substitute(item, names, arguments))
    :repeat(count, item) => :repeat(count, substitute(item, names, arguments))
    :record(fields) => :record(fields.map(((name, it)) => (name, substitute(it, names, arguments))))
    :variant(cases) => :variant(cases.map(((name, it)) => (name, substitute(it, names, arguments))))
    :named(name, given) => :named(name, given.map(it => substitute(it, names, arguments)))
  }
}

pub fn unfold(definitions: [Definition], name: Str, arguments: [Type]) -> Type {
  definition = definitions.first_where(it => it.name == name) else panic("it's defined")
  substitute(definition.body, definition.parameters, arguments)
}

pub fn size_of(definitions: [Definition], of: Type) -> Int {
  match of {
    :number | :reference(_) => 1
    :array(_) | :closure => 2
    :repeat(count, item) => count * size_of(definitions, item)
    :record(fields) => fields.sum(((_, field)) => size_of(definitions, field))
    :variant(cases) => 1 + (cases.map(((_, held)) => size_of(definitions, held)).max() else 0)
    :named(name, arguments) => size_of(definitions, unfold(definitions, name, arguments))
    :parameter(_) | :unknown => panic("it's resolved")
  }
}

pub fn has_unknown(of: Type) -> Bool {
  match of {
    :unknown => true
    :number | :closure | :parameter(_) => false
    :reference(inner) | :array(inner) | :repeat(_, inner) => has_unknown(inner)
    :record(members) | :variant(members) => members.any(((_, member)) => has_unknown(member))
    :named(_, arguments) => arguments.any(has_unknown)
  }
}

pub data Snapshot { base: u64, heap: List<u64>, frames: List<List<u64>> }

pub data Outcome { after: Snapshot, moves: Map<u64, u64> }

// A live object's words, and the offsets of those that are references.
data Value { words: List<u64>, references: List<Int> }

type Search {
  definitions: List<Definition>,
  captures: List<Type>,
  before: Snapshot,
  live: Map<u64, Value> = Map(),
}

pub fn collect(
  definitions: [Definition],
  captures: [Type],
  before: Snapshot,
  frame_types: [Type],
) -> Outcome {
  var search = Search { definitions, captures, before }, roots = List<Value>()
  for depth, words in before.frames {
    roots.push(Value { words, references: search.visit(frame_types[depth], words, 0) })
  }

  base = before.base + u64(before.heap.size)
  addresses = search.live.keys().sorted()
  var moves = Map<u64, u64>(), end = base
  for address in addresses {
    moves[address] = end
    end += u64(search.live[address].words.size)
  }

  heap = addresses.flat_map(address => search.updated(search.live[address], base))
  frames = roots.map(root => search.updated(root, base))
  Outcome { after: Snapshot { base, heap, frames }, moves }
}

// A reference now points past all the live words that came before its target.
fn Search.updated(self, value: Value, base: u64) -> List<u64> {
  var words = copy value.words
  for at in value.references {
    target = value.words[at]
    words[at] = base
    for address, earlier in @live {
      if address < target { words[at] += min(u64(earlier.words.size), target - address) }
    }
  }

  words
}

// Visits all that the value at `at` leads to, and returns where its own references are.
fn Search.visit(edit self, of: Type, words: [u64], at: Int) -> List<Int> {
  match of {
    :number => []
    :reference(target) => @follow(target, words, at)
    :array(item) => @follow(:repeat(Size(words[at + 1]), item), words, at)
    :closure => {
      if words[at + 1] == 0 { return [] }
      @follow(copy @captures[Int(words[at]) - 1], words, at + 1)
    }
    :repeat(count, item) => {
      var found = List<Int>()
      size = size_of(@definitions, item)
      for index in 0..count { found += @visit(item, words, at + index * size) }
      found
    }
    :record(fields) => {
      var found = List<Int>(), next = at
      for (_, field) in fields {
        found += @visit(field, words, next)
        next += size_of(@definitions, field)
      }

      found
    }
    :variant(cases) => {
      // A variant that can hold no reference may have any case number.
      case = cases.get(Int(words[at])) else return []
      @visit(case.1, words, at + 1)
    }
    :named(name, arguments) => @visit(unfold(@definitions, name, arguments), words, at)
    :parameter(_) | :unknown => panic("it's resolved")
  }
}

fn Search.follow(edit self, target: Type, words: [u64], at: Int) -> List<Int> {
  address = words[at]
  if address == 0 { return [] }

  size = size_of(@definitions, target)
  if size > 0 and not @live.has(address) {
    start = Int(address - @before.base)
    object = copy @before.heap[start..start + size]
    @live[address] = Value { words: object, references: [] }
    references = @visit(target, object, 0)
    @live[address].references = references
  }

  [at]
}
