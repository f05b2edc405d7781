// Notes which parts of its types' layouts an object uses, so that other types may differ in the
// rest.
import ./faults { FaultAt }
import ./known { Known }
import ./layouts { Action, Layout, Step }
import ./shape { Words }
import ./space { null }
import ./sparse_set { SparseSet }
import ./tables { Tables }
import ./walk { View }

pub type Usage {
  // These are the positions in `Layouts.steps` of references that aren't always null.
  pub readonly steps: SparseSet,

  // These are the positions in `Layouts.cases` of cases that some value is in.
  pub readonly cases: SparseSet,

  // These are the steps that were taken, apart from references, by where they are in the words.
  taken: ProofOnly<List<Step>>,
}

pub spec fn Usage.has_taken(self, at: Int, action: Action) -> Bool {
  any step in @taken { step.offset == at and step.action == action }
}

// Whether the step, in a value that begins at `at`, is as it was noted.
pub spec fn Usage.allows(self, step: Step, is_used: Bool, words: Words, at: Int) -> Bool {
  if step.action is :reference(_) | :array(_) {
    is_used or (words.get(at + step.offset) else null) == null
  } else {
    @has_taken(at + step.offset, step.action)
  }
}

pub spec fn Usage.allows_value(self, layout: Layout, words: Words, at: Int, known: Known) -> Bool {
  every index in layout.first_step..layout.first_step + layout.step_count {
    known.steps.get(index) is some(step) and @allows(step, @steps.has(index), words, at)
  }
}

// Whatever comes next after this step has been noted too.
pub spec fn Usage.goes_on_from(self, at: Int, action: Action, words: Words, known: Known) -> Bool {
  opaque
  match action {
    :reference(_) | :array(_) | :closure => true
    :in_place(item, count) => known.layout(item) is some(layout)
      and if count > 0 and layout.step_count > 0 {
        @allows_value(layout, words, at, known)
          and (count == 1 or @has_taken(at + layout.size, :in_place(item, count - 1)))
      }
    :variant(first_case, case_count) => words.get(at) is some(case)
      and case < case_count
      and @cases.has(first_case + case)
      and known.cases.get(first_case + case) is some(held)
      and @has_taken(at + 1, :in_place(held, 1))
  }
}

pub spec fn Usage.is_complete(self, words: Words, known: Known) -> Bool {
  @awaits([], words, known)
}

spec fn Usage.awaits(self, waiting: [Step], words: Words, known: Known) -> Bool {
  every step in @taken {
    waiting.has(step) or @goes_on_from(step.offset, step.action, words, known)
  }
}

pub spec fn Usage.extends(self, earlier: Usage) -> Bool {
  earlier.taken.is_prefix_of(@taken)
    and @steps.includes(earlier.steps)
    and @cases.includes(earlier.cases)
}

pub proof fn still_goes_on(
  usage: Usage,
  known: Known,
  later: Usage,
  later_known: Known,
  at: Int,
  action: Action,
  words: Words,
) {
  about usage.goes_on_from(at, action, words, known),
    later.goes_on_from(at, action, words, later_known)

  require usage.goes_on_from(at, action, words, known)
  require later.extends(usage), later_known.extends(known)

  claim later.goes_on_from(at, action, words, later_known)
}

pub fn Usage.new() -> Usage {
  Usage { steps: SparseSet.new(), cases: SparseSet.new(), taken: proof_only([]) }
}

// Reads the object at a view. This doesn't recurse, since a type can be as deep as the stack.
pub fn Usage.add(edit self, view: View, words: [u64], tables: Tables) fails FaultAt {
  spec coded = tables.with_codes(words)

  proved require @is_complete(coded, tables.known())
  claim if fails FaultAt(e) { e.is_in_object(coded) }
  claim if succeeds { @is_complete(coded, tables.known()) and @extends(old self) }
  claim if succeeds { @has_taken(view.at, view.step().action) }

  var waiting = List<Step>()
  @put_off(view.step(), edit waiting)
  while waiting.pop() is some(step) {
    invariant @awaits(waiting, coded, tables.known()) and @extends(old self)
    invariant @has_taken(view.at, view.step().action)

    @take_step(step, edit waiting, words, tables)
  }
}

fn Usage.take_step(edit self, step: Step, edit waiting: List<Step>, words: [u64], tables: Tables)
    fails FaultAt {
  spec coded = tables.with_codes(words)

  claim if fails FaultAt(e) { e.is_in_object(coded) }
  claim @has_put_off(old self, old waiting, waiting)
  claim if succeeds {
    @goes_on_from(step.offset, step.action, coded, tables.known())
  }

  at = step.offset
  match step.action {
    :reference(_) | :array(_) => panic("a reference is noted along with its value")
    :closure => if words[at + 1] != null and tables.codes.get(words[at]) is none {
      fail FaultAt { area: :heap, at, fault: :no_such_code }
    }
    :in_place(item, count) => @open(View { at, item, count }, edit waiting, words, tables)
    :variant(first_case, case_count) => {
      if words[at] >= case_count { fail FaultAt { area: :heap, at, fault: :no_such_case } }
      case = first_case + Int(words[at])
      @cases.add(case)
      @put_off(View { at: at + 1, item: tables.layouts.cases[case], count: 1 }.step(), edit waiting)
    }
  }
}

// Notes the references in a view's first value, and puts off the rest of the view.
fn Usage.open(edit self, view: View, edit waiting: List<Step>, words: [u64], tables: Tables) {
  spec coded = tables.with_codes(words)

  claim @has_put_off(old self, old waiting, waiting)
  claim @goes_on_from(view.at, view.step().action, coded, tables.known())

  layout = tables.layouts.get_or_panic(view.item)
  if layout.step_count == 0 or view.count == 0 { return }

  if view.count > 1 {
    @put_off(View { ..view, at: view.at + layout.size, count: view.count - 1 }.step(), edit waiting)
  }

  spec before = self
  end = layout.first_step + layout.step_count
  for index in reverse layout.first_step..end {
    invariant @has_put_off(old self, old waiting, waiting) and @extends(before)

    step = tables.layouts.steps[index]
    at = view.at + step.offset
    if step.action is :reference(_) | :array(_) {
      if words[at] != null { @steps.add(index) }
    } else {
      @put_off(Step { ..step, offset: at }, edit waiting)
    }
  }
}

inline fn Usage.put_off(edit self, step: Step, edit waiting: List<Step>) {
  waiting.push(step)
  @taken = proof_only(@taken + [step])
}

// Each step that's new since then is waiting.
spec fn Usage.has_put_off(self, earlier: Usage, were_waiting: [Step], waiting: [Step]) -> Bool {
  @extends(earlier)
    and were_waiting.is_prefix_of(waiting)
    and @taken == earlier.taken + waiting[were_waiting.size..]
}
