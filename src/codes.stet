// Gives out codes. A code is one word that stands for a function with its type arguments, so it can
// say what a closure captured long after the frame that knew has gone.
import ./program { Function }
import ./term { Term }
import ./term_table { TermId }
import ./type_table { TypeId, TypeTable, stand_for }

// It's a u64 so that it can be stored like any other word.
pub type Code = u64

// A function with its type arguments.
pub data Instance { function: Function, arguments: List<TypeId> }

pub data Callee { instance: Frozen<Instance>, captured: TypeId }

// These two are what an Instance and a Callee stand for, for claims.
pub spec data Target { function: Function, arguments: List<Term> }
pub spec data Meaning { target: Target, captured: Term }

// This tells codes apart. It has no names of fields or cases.
type Key { function: Function, arguments: List<TermId> }

pub type Codes {
  callees: Map<Key, Callee>,  // A code is its position plus one.

  // What each code stands for, in the same order.
  pub readonly meanings: ProofOnly<List<Meaning>>,
}
  claim @meanings.size == @callees.size

  // No function has two codes for the same arguments.
  claim every at, meaning in @meanings {
    every earlier in 0..at { @meanings[earlier].target != meaning.target }
  }

pub spec fn Meaning.is_resolved(self) -> Bool {
  @captured.is_resolved() and every argument in @target.arguments { argument.is_resolved() }
}

pub spec fn Instance.stands_for(self, target: Target, terms: [Term]) -> Bool {
  @function == target.function and stand_for(@arguments, target.arguments, terms)
}

pub spec fn Callee.stands_for(self, meaning: Meaning, terms: [Term]) -> Bool {
  @instance.stands_for(meaning.target, terms) and terms.get(@captured) == meaning.captured
}

pub spec fn Codes.agree_with(self, types: TypeTable) -> Bool {
  opaque
  every at, entry in @callees.entry_list() {
    @meanings.get(at) is some(meaning)
      and entry.value.stands_for(meaning, types.terms)
      and entry.key.function == meaning.target.function
      and stand_for(entry.key.arguments, meaning.target.arguments, types.term_table.terms)
  }
}

// New types don't change what a code stands for.
proof fn still_agree(codes: Codes, earlier: TypeTable, later: TypeTable) {
  about codes.agree_with(earlier), codes.agree_with(later)

  require codes.agree_with(earlier), later.extends(earlier)

  claim codes.agree_with(later)
}

pub spec fn meaning_of(word: u64, codes: [Meaning]) -> Meaning? { codes.get(word - 1) }

pub fn Codes.new() -> Codes { Codes { callees: Map(), meanings: proof_only([]) } }

// Returns none if the word is no code.
pub inline fn Codes.get(self, word: u64) -> read Callee? {
  claim (result is none) == (meaning_of(word, @meanings) is none)
  claim every types: TypeTable {
    if @agree_with(types)
        and result is some(callee)
        and meaning_of(word, @meanings) is some(meaning) {
      callee.stands_for(meaning, types.terms)
    }
  }

  if word == 0 or word > @callees.size { return none }
  @callees.value_at(Int(word - 1))
}

// Returns a callee's code, which is new unless its function and arguments have one.
pub fn Codes.intern(
  edit self,
  take callee: Callee,
  meaning: ProofOnly<Meaning>,
  types: TypeTable,
) -> Code {
  proved require @agree_with(types), callee.stands_for(meaning, types.terms)
  proved require every given in @meanings { given.target != meaning.target or given == meaning }
  claim @agree_with(types) and meaning_of(result, @meanings) == meaning
  claim @meanings
    == if (old @meanings).has(meaning) { old @meanings } else { old @meanings + [meaning] }

  key = Key {
    function: callee.instance.function,
    arguments: callee.instance.arguments.map(id => types.term_id(id)),
  }

  if @callees.position(key) is some(at) { return u64(at + 1) }

  @callees[key] = callee
  @meanings = proof_only(@meanings + [meaning])
  u64(@callees.size)
}
