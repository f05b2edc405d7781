// Lists an object's references under one type, in order and without following them, so that two
// types' lists can be compared. It doesn't recurse, since a type can be as deep as the stack.
import ./faults { FaultAt }
import ./known { Known, steps_cover }
import ./layouts { Step }
import ./pieces { each_is_empty, one_value }
import ./shape { Reference, Span, Words, splits_items }
import ./space { null }
import ./tables { Tables }
import ./term_table { TermId }
import ./type_table { TypeId }

// `count` values of the type `item`, from the position `at`.
pub data View { at: Size, item: TypeId, count: Size }

// The word at `at` is an address other than null, where `count` values of `item` should be.
pub data Link { at: Size, item: TermId, count: u64 }

// The last step is the next, and their offsets are from the start of the words.
pub type Walk { steps: List<Step> }

pub fn View.step(self) -> Step { Step { offset: @at, action: :in_place(@item, @count) } }

pub spec fn View.span(self, known: Known) -> Span {
  Span { at: @at, shape: known.shape(@item), count: @count }
}

pub spec fn Link.stands_for(self, reference: Reference, tables: Tables) -> Bool {
  @at == reference.at
    and @count == reference.count
    and tables.types.term_table.terms.get(@item) == reference.item
}

pub spec fn Walk.remaining(self, words: [u64], tables: Tables) -> [Reference] {
  last_to_first(@steps, tables.with_codes(words), tables.known())
}

spec fn last_to_first(steps: [Step], words: Words, known: Known) -> [Reference] {
  last = steps.last() else return []
  known.references(last, words, 0) + last_to_first(steps[..steps.size - 1], words, known)
}

pub fn Walk.new(view: View) -> Walk { Walk { steps: [view.step()] } }

pub fn Walk.next(edit self, words: [u64], tables: Tables) -> Link? fails FaultAt {
  spec references = (old self).remaining(words, tables)

  claim if fails FaultAt(e) { e.is_in_object(tables.with_codes(words)) }
  claim if succeeds and result is none { references.size == 0 }
  claim if succeeds and result is some(link) {
    references.size > 0
      and link.stands_for(references[0], tables)
      and @remaining(words, tables) == references[1..]
  }

  while @steps.pop() is some(step) {
    invariant @remaining(words, tables) == references

    at = step.offset
    match step.action {
      :reference(item) | :array(item) => if words[at] != null {
        count = if step.action is :array(_) { words[at + 1] } else { 1 }
        return Link { at, item: tables.types.term_id(item), count }
      }
      :closure => if words[at + 1] != null {
        item = tables.codes.get(words[at])?.captured
          else fail FaultAt { area: :heap, at, fault: :no_such_code }
        return Link { at: at + 1, item: tables.types.term_id(item), count: 1 }
      }
      :in_place(item, count) => @open(View { at, item, count }, words, tables)
      :variant(first_case, case_count) => {
        if words[at] >= case_count { fail FaultAt { area: :heap, at, fault: :no_such_case } }
        held = tables.layouts.cases[first_case + Int(words[at])]
        proof one_value(tables.known().shape(held), tables.with_codes(words), at + 1)
        @open(View { at: at + 1, item: held, count: 1 }, words, tables)
      }
    }
  }

  none
}

// Makes the steps of a view's first value the next ones, with one more for its other values. It
// only takes `words` for claims.
fn Walk.open(edit self, view: View, _words: [u64], tables: Tables) {
  spec coded = tables.with_codes(_words)
  spec span = view.span(tables.known())
  spec all = span.references(coded) + (old self).remaining(_words, tables)

  claim @remaining(_words, tables) == all

  layout = tables.layouts.get_or_panic(view.item)
  if layout.step_count == 0 or view.count == 0 {
    prove if view.count > 0 { span.references(coded).size == 0 } by {
      each_is_empty(span.shape, span.count, coded, span.at)
    }

    return
  }

  proof splits_items(span.shape, 1, span.count, coded, span.at)
  proof one_value(span.shape, coded, span.at)
  proof steps_cover(tables.known(), layout, span.shape, coded, span.at)
  if view.count > 1 {
    @steps.push(View { ..view, at: view.at + layout.size, count: view.count - 1 }.step())
  }

  for index in reverse 0..layout.step_count {
    invariant tables.known().references_in_steps(layout, index, coded, view.at)
        + @remaining(_words, tables)
      == all

    step = tables.layouts.steps[layout.first_step + index]
    moved = Step { ..step, offset: view.at + step.offset }
    prove tables.known().references(moved, coded, 0)
      == tables.known().references(step, coded, view.at)
    @steps.push(moved)
  }
}
