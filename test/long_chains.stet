// Describes programs whose definitions hold each other in one long chain. This is a script, since a
// test has a deeper stack than a built program does.
import tagless { BadDescription, Definition, Memory, Type }

const length = 100_000

// How each definition holds the next, and the words that this adds.
table Link | words: Int {
  alias    | 0
  field    | 1
  case     | 1
  item     | 0
  argument | 0
}

fn Link.to(self, next: Type) -> Type {
  match self {
    :alias => next
    :field => :record([("own", :number), ("next", next)])
    :case => :variant([("next", next)])
    :item => :repeat(1, next)
    :argument => :named("Same", [next])
  }
}

fn nth(index: Int) -> Type { :named("D{index}", []) }

// Returns none if the chain is refused for containing itself.
fn size_of_chain(link: Link, end: Type, is_reversed: Bool) -> Size? {
  var definitions =
    List.filled_by(length, index => Definition { name: "D{index}", body: link.to(nth(index + 1)) })
  definitions.push(Definition { name: "D{length}", body: end })
  definitions.push(Definition { name: "Same", parameters: ["T"], body: :parameter("T") })
  if is_reversed { definitions.reverse() }

  var memory = Memory.new(definitions, 0) catch BadDescription.contains_itself(_) { return none }
  memory.size_of(nth(0))
}

fn main() {
  for link in Link.all {
    for is_reversed in [false, true] {
      if size_of_chain(link, :number, is_reversed) != 1 + length * link.words {
        panic("a chain that ends has the wrong size")
      }
    }

    if size_of_chain(link, nth(0), false) is not none { panic("a ring wasn't refused") }
  }
}
