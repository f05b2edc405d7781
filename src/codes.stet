// Gives out codes. A code is one word that stands for a function with its type arguments, so it can
// say what a closure captured long after the frame that knew has gone.
import ./program { Function }
import ./term { Term }
import ./term_table { TermId }
import ./type_table { TypeId, TypeTable, stand_for }

// It's a u64 so that it can be stored like any other word.
pub type Code = u64

// A function with its type arguments.
pub data Instance { function: Function, arguments: List<TypeId> }

pub data Callee { instance: Instance, captured: TypeId }

// The same, for claims.
pub spec data Meaning { function: Function, arguments: List<Term>, captured: Term }

// This tells codes apart. It has no names of fields or cases.
type Key { function: Function, arguments: List<TermId> }

pub type Codes {
  callees: Map<Key, Callee>,  // A code is its position plus one.

  // What each code stands for, in the same order.
  pub readonly meanings: ProofOnly<List<Meaning>>,
}

pub spec fn meaning_of(word: u64, codes: [Meaning]) -> Meaning? { codes.get(word - 1) }

pub fn Codes.new() -> Codes { Codes { callees: Map(), meanings: proof_only([]) } }

// Returns none if the word is no code.
pub inline fn Codes.get(self, word: u64) -> read Callee? {
  if word == 0 or word > @callees.size { return none }
  @callees.value_at(Int(word - 1))
}

pub fn Codes.callee(self, code: Code) -> read Callee {
  @get(code) else panic("the code has been given out")
}

// Returns a callee's code, which is new unless its function and arguments have one.
pub fn Codes.intern(
  edit self,
  take callee: Callee,
  meaning: ProofOnly<Meaning>,
  types: TypeTable,
) -> Code {
  key = Key {
    function: callee.instance.function,
    arguments: callee.instance.arguments.map(id => types.term_id(id)),
  }

  if @callees.position(key) is some(at) { return u64(at + 1) }

  @callees[key] = callee
  @meanings = proof_only(@meanings + [meaning])
  u64(@callees.size)
}
