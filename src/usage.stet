// Notes which parts of its types' layouts an object uses, so that other types may differ in the
// rest.
import ./faults { FaultAt }
import ./known { Known }
import ./layouts { Step }
import ./shape { Words }
import ./space { null }
import ./sparse_set { SparseSet }
import ./tables { Tables }
import ./view { View }
import ./walk { Cursor, Walk, has_opened }

pub type Usage {
  // These are the positions in `Layouts.steps` of references that aren't always null.
  pub readonly steps: SparseSet,

  // These are the positions in `Layouts.cases` of cases that some value is in.
  pub readonly cases: SparseSet,

  // Every step that a walk of the object has come to.
  pub readonly reached: ProofOnly<List<Cursor>>,
}

pub fn Usage.new() -> Usage {
  Usage { steps: SparseSet.new(), cases: SparseSet.new(), reached: proof_only([]) }
}

// Reads the object at a view.
pub fn Usage.add(edit self, view: View, words: [u64], tables: Tables) fails FaultAt {
  spec coded = tables.with_codes(words)
  spec known = tables.known()

  proved require tables.agree(), @is_complete(coded, known)
  claim if fails FaultAt(e) { e.is_in_object(coded) }
  claim if succeeds {
    @is_complete(coded, known) and @extends(old self) and @has_read(view, known)
  }

  var walk = Walk.new(view, words, tables)
  @reached = proof_only(@reached + walk.waiting)
  while walk.take_step(words, tables) is some(finding) {
    invariant @awaits(walk.waiting, coded, known) and @extends(old self) and @has_read(view, known)

    match finding {
      :reference(step, _) => @steps.add(step)
      :case(case) => @cases.add(case)
      :closure(_) | :nothing => {}
    }

    @reached = proof_only(@reached + walk.waiting)
  }
}

pub spec fn Usage.has_read(self, view: View, known: Known) -> Bool {
  has_opened(@reached, view.at, view.item, view.count, known)
}

// What the value at `at` uses of the step at this position has been noted.
pub spec fn Usage.has_noted(self, position: Int, step: Step, words: Words, at: Int) -> Bool {
  word = words.get(at + step.offset) else null
  match step.action {
    :reference(_) | :array(_) => word == null or @steps.has(position)
    :variant(first_case, _) => @cases.has(first_case + word)
    :closure | :in_place(..) => true
  }
}

// The cursor's step has been noted, and whatever comes straight after it has been reached.
pub spec fn Usage.has_taken(self, cursor: Cursor, words: Words, known: Known) -> Bool {
  cursor.goes_on_to(@reached, words, known)
    and known.layout(cursor.view.item) is some(layout)
    and known.steps.get(layout.first_step + cursor.index) is some(step)
    and @has_noted(layout.first_step + cursor.index, step, words, cursor.view.at)
}

// The same, after any nulls.
pub spec fn Usage.has_passed(self, cursor: Cursor, words: Words, known: Known) -> Bool {
  opaque
  any taken: Cursor {
    cursor.skips_to(taken, words, known) and @has_taken(taken, words, known)
  }
}

pub spec fn Usage.is_complete(self, words: Words, known: Known) -> Bool {
  @awaits([], words, known)
}

spec fn Usage.awaits(self, waiting: [Cursor], words: Words, known: Known) -> Bool {
  every cursor in @reached { waiting.has(cursor) or @has_passed(cursor, words, known) }
}

pub spec fn Usage.extends(self, earlier: Usage) -> Bool {
  earlier.reached.is_prefix_of(@reached)
    and @steps.includes(earlier.steps)
    and @cases.includes(earlier.cases)
}

pub proof fn stays_passed(
  usage: Usage,
  known: Known,
  later: Usage,
  later_known: Known,
  cursor: Cursor,
  words: Words,
) {
  about usage.has_passed(cursor, words, known), later.has_passed(cursor, words, later_known)

  require usage.has_passed(cursor, words, known)
  require later.extends(usage), later_known.extends(known)

  claim later.has_passed(cursor, words, later_known)
}
