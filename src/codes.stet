// Gives out codes. A code is one word that stands for a function with its type arguments, so it can
// say what a closure captured long after the frame that knew has gone.
import ./program { Function, Program }
import ./term { Term }
import ./term_table { TermId }
import ./type_table { TypeId, TypeTable, stand_for, terms_of }

// It's a u64 so that it can be stored like any other word.
pub type Code = u64

// A function with its type arguments.
pub data Instance { function: Function, arguments: List<TypeId> }

pub data Callee { instance: Frozen<Instance>, captured: TypeId }

// These two are what an Instance and a Callee stand for, for claims.
pub spec data Target { function: Function, arguments: List<Term> }
pub spec data Meaning { target: Target, captured: Term }

// A code was asked for, but a type argument or the captured type has an unknown part.
pub data UnresolvedCode { function: Text }

UnresolvedCode is Shown {
  fn text(self) -> Text {
    "{@function} has no code, since a type argument or what it captures can't be resolved"
  }
}

// This tells codes apart. It has no names of fields or cases.
type Key { function: Function, arguments: List<TermId> }

pub type Codes {
  callees: Map<Key, Callee>,  // A code is its position plus one.

  // What each code stands for, in the same order.
  pub readonly meanings: ProofOnly<List<Meaning>>,
}
  claim @meanings.size == @callees.size

  // No function has two codes for the same arguments.
  claim every at, meaning in @meanings {
    every earlier in 0..at { @meanings[earlier].target != meaning.target }
  }

pub spec fn Meaning.is_resolved(self) -> Bool {
  @captured.is_resolved() and every argument in @target.arguments { argument.is_resolved() }
}

pub spec fn Instance.target(self, terms: [Term]) -> Target {
  Target { function: @function, arguments: terms_of(@arguments, terms) }
}

pub spec fn Instance.stands_for(self, target: Target, terms: [Term]) -> Bool {
  @function == target.function and stand_for(@arguments, target.arguments, terms)
}

pub spec fn Callee.stands_for(self, meaning: Meaning, terms: [Term]) -> Bool {
  @instance.stands_for(meaning.target, terms) and terms.get(@captured) == meaning.captured
}

pub spec fn Codes.agree_with(self, types: TypeTable) -> Bool {
  opaque
  every at, entry in @callees.entry_list() {
    @meanings.get(at) is some(meaning)
      and entry.value.stands_for(meaning, types.terms)
      and entry.key.function == meaning.target.function
      and stand_for(entry.key.arguments, meaning.target.arguments, types.term_table.terms)
  }
}

// New types don't change what a code stands for.
proof fn still_agree(codes: Codes, earlier: TypeTable, later: TypeTable) {
  about codes.agree_with(earlier), codes.agree_with(later)

  require codes.agree_with(earlier), later.extends(earlier)

  claim codes.agree_with(later)
}

pub spec fn meaning_of(word: u64, codes: [Meaning]) -> Meaning? { codes.get(word - 1) }

pub spec fn meaning_of_target(target: Target, program: Program) -> Meaning? {
  Meaning { target, captured: try program.captured_by(target.function, target.arguments) }
}

pub spec fn capture_as_described(codes: [Meaning], program: Program) -> Bool {
  every code in codes {
    program.captured_by(code.target.function, code.target.arguments) == code.captured
  }
}

pub fn Codes.new() -> Codes { Codes { callees: Map(), meanings: proof_only([]) } }

// Returns none if the word is no code.
pub inline fn Codes.get(self, word: u64) -> read Callee? {
  claim (result is none) == (meaning_of(word, @meanings) is none)
  claim every types: TypeTable {
    if @agree_with(types)
        and result is some(callee)
        and meaning_of(word, @meanings) is some(meaning) {
      callee.stands_for(meaning, types.terms)
    }
  }

  if word == 0 or word > @callees.size { return none }
  @callees.value_at(Int(word - 1))
}

// Returns an instance's code, unless it or what it captures has an unknown part.
pub inline fn Codes.code_for(
  edit self,
  take instance: Frozen<Instance>,
  program: Program,
  edit types: TypeTable,
) -> Code fails UnresolvedCode {
  spec given = old @meanings
  spec target = (old instance).target(old types.terms)
  spec wanted = meaning_of_target(target, program)

  proved require @agree_with(types), capture_as_described(given, program)
  proved require every argument in instance.arguments { argument < types.terms.size }
  claim @agree_with(types) and types.extends(old types) and capture_as_described(@meanings, program)
  claim wanted is some(meaning) and fails == not meaning.is_resolved()
  claim if fails { @meanings == given }
  claim if succeeds and wanted is some(meaning) {
    meaning_of(result, @meanings) == meaning
      and @meanings == if given.has(meaning) { given } else { given + [meaning] }
  }

  signature = program.signature(instance.function)
  captured = types.substitute(signature.captured, signature.parameters, instance.arguments)
  if not instance.arguments.all(argument => types.is_resolved(argument))
      or not types.is_resolved(captured) {
    fail UnresolvedCode { function: signature.name }
  }

  @intern(
    Callee { instance, captured },
    proof_only(Meaning { target, captured: types.terms[captured] }),
    types,
  )
}

// Returns a callee's code, which is new unless its function and arguments have one.
fn Codes.intern(
  edit self,
  take callee: Callee,
  meaning: ProofOnly<Meaning>,
  types: TypeTable,
) -> Code {
  proved require @agree_with(types), callee.stands_for(meaning, types.terms)
  proved require every given in @meanings { given.target != meaning.target or given == meaning }
  claim @agree_with(types) and meaning_of(result, @meanings) == meaning
  claim @meanings
    == if (old @meanings).has(meaning) { old @meanings } else { old @meanings + [meaning] }

  key = Key {
    function: callee.instance.function,
    arguments: callee.instance.arguments.map(id => types.term_id(id)),
  }

  if @callees.position(key) is some(at) { return u64(at + 1) }

  @callees[key] = callee
  @meanings = proof_only(@meanings + [meaning])
  u64(@callees.size)
}
