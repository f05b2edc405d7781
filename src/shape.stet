// Where a type's words and references are, for claims. This is README.md's table of types, and it
// knows nothing of ids, steps or remembered layouts.
part proofs/shape

import ./codes { Meaning, meaning_of }
import ./description { Definitions }
import ./space { null }
import ./term { Term, body_of }

// The heap's or the stack's words, with the codes that they may hold.
pub spec data Words { bare: List<u64>, codes: List<Meaning> }

pub spec fn Words.get(self, at: Int) -> u64? { @bare.get(at) }

pub spec fn Words.lacks_code(self, at: Int) -> Bool {
  @get(at) is some(word) and meaning_of(word, @codes) is none
}

// A type, with the types that it holds in place, all the way down.
pub spec data Shape { term: Term, parts: List<Shape> }

// `count` values that lie side by side, from the position `at` in the heap's or the stack's words.
pub spec data Span { at: Int, shape: Shape, count: Int = 1 }

// The word at `at` is an address other than null, where `count` values of the type `item` should
// be.
pub spec data Reference { at: Int, item: Term, count: Int }

pub spec fn is_reference(references: [Reference], at: Int) -> Bool {
  any reference in references { reference.at == at }
}

pub spec fn held_in_place(definitions: Definitions, term: Term) -> [Term] {
  match term.form {
    :number | :unknown | :reference | :array | :closure => []
    :repeat(_) | :record | :variant => term.parts
    :named(name) => [body_of(definitions, name, term.parts)]
  }
}

pub spec fn Shape.follows(self, definitions: Definitions) -> Bool {
  @parts.map(part => part.term) == held_in_place(definitions, @term)
    and every part in @parts { part.follows(definitions) }
}

pub spec fn Shape.size(self) -> Int {
  claim result >= 0

  match @term.form {
    :number | :unknown | :reference => 1
    :array | :closure => 2
    :repeat(count) => if @parts.size > 0 and count > 0 { count * @parts[0].size() } else { 0 }
    :record | :named(_) => @parts.sum(part => part.size())
    :variant => 1 + largest(@parts.map(part => part.size()))
  }
}

pub spec fn largest(sizes: [Int]) -> Int {
  claim result >= 0 and every size in sizes { size <= result }
  claim result == 0 or sizes.has(result)

  last = sizes.last() else return 0
  max(largest(sizes[..sizes.size - 1]), last)
}

pub spec fn Span.size(self) -> Int { @count * @shape.size() }

// The references in the value that begins at `at`. All of its other words are numbers, or are
// unused.
pub spec fn Shape.references(self, words: Words, at: Int) -> [Reference] {
  word = words.get(at) else null
  item = @term.parts.get(0) else Term { form: :unknown }
  match @term.form {
    :number | :unknown => []
    :reference => if word == null { [] } else { [Reference { at, item, count: 1 }] }
    :array => if word == null {
      []
    } else {
      [Reference { at, item, count: words.get(at + 1) else 0 }]
    }
    :closure => references_in_closure(words, at)
    :repeat(count) => if @parts.size > 0 {
      @parts[0].references_in_each(count, words, at)
    } else {
      []
    }
    :record | :named(_) => references_in_fields(@parts, @parts.size, words, at)
    :variant => if word < @parts.size { @parts[Int(word)].references(words, at + 1) } else { [] }
  }
}

// The code is a number, which says what the address after it leads to.
pub spec fn references_in_closure(words: Words, at: Int) -> [Reference] {
  if (words.get(at + 1) else null) == null { return [] }
  item = meaning_of(words.get(at) else 0, words.codes)?.captured else Term { form: :unknown }
  [Reference { at: at + 1, item, count: 1 }]
}

pub spec fn Shape.references_in_each(self, count: Int, words: Words, at: Int) -> [Reference] {
  if count <= 0 { return [] }
  @references_in_each(count - 1, words, at) + @references(words, at + (count - 1) * @size())
}

// The references in the first `count` fields.
pub spec fn references_in_fields(
  fields: [Shape],
  count: Int,
  words: Words,
  at: Int,
) -> [Reference] {
  if not 0 < count <= fields.size { return [] }
  references_in_fields(fields, count - 1, words, at)
    + fields[count - 1].references(words, at + offset_of(fields, count - 1))
}

pub spec fn offset_of(fields: [Shape], position: Int) -> Int {
  require 0 <= position <= fields.size
  claim result >= 0

  fields[..position].sum(field => field.size())
}

pub spec fn Span.references(self, words: Words) -> [Reference] {
  @shape.references_in_each(@count, words, @at)
}

// A type has only one shape, so whichever one a claim names, it's the type's own.
pub proof fn shape_is_unique(definitions: Definitions, one: Shape, other: Shape) {
  require one.follows(definitions), other.follows(definitions), one.term == other.term
  claim one == other

  prove every at in 0..one.parts.size { one.parts[at] == other.parts[at] } by {
    shape_is_unique(definitions, one.parts[at], other.parts[at])
  }
}
