// Reads one object at one type, a step of its layouts at a time, without following its references.
// It doesn't recurse, since a type can be as deep as the stack.
part proofs/walk

import ./faults { FaultAt }
import ./known { Known, steps_cover }
import ./layouts { Action, Layout, Step }
import ./pieces { each_is_empty, one_value }
import ./shape { Reference, Words, splits_items }
import ./space { null }
import ./tables { Tables }
import ./term_table { TermId }
import ./type_table { TypeId }
import ./view { View }

// The word at `at` is an address other than null, where `count` values of `item` should be.
pub data Link { at: Size, item: TermId, count: u64 }

// What the object has at one step. A reference, which may be an array's, comes with its step's
// position in `Layouts.steps`, and a case is a position in `Layouts.cases`.
pub type Finding = reference(Size, Link) | closure(Link) | case(Size) | nothing

// The steps of a view that are left: its first value's from `index` on, and all of the others'.
pub data Cursor { view: View, index: Size }

// The last cursor is the next.
pub type Walk { pub readonly waiting: List<Cursor> }

pub inline fn Walk.new(view: View, words: [u64], tables: Tables) -> Walk {
  proved require tables.agree()
  claim result.remaining(words, tables)
    == view.span(tables.known()).references(tables.with_codes(words))
  claim has_opened(result.waiting, view.at, view.item, view.count, tables.known())

  var walk = Walk { waiting: [] }
  walk.open(view, words, tables)
  walk
}

// Returns the object's next reference other than null.
pub fn Walk.next_link(edit self, words: [u64], tables: Tables) -> Link? fails FaultAt {
  spec references = (old self).remaining(words, tables)

  proved require tables.agree()
  claim if fails FaultAt(e) { e.is_in_object(tables.with_codes(words)) }
  claim if succeeds and result is none { references.size == 0 }
  claim if succeeds and result is some(link) {
    link.begins(references, @remaining(words, tables), tables)
  }

  while @take_step(words, tables) is some(finding) {
    invariant @remaining(words, tables) == references

    if finding is :reference(_, link) | :closure(link) { return link }
  }

  none
}

// Returns none once every step has been taken.
pub inline fn Walk.take_step(edit self, words: [u64], tables: Tables) -> Finding? fails FaultAt {
  spec coded = tables.with_codes(words)
  spec references = (old self).remaining(words, tables)

  proved require tables.agree()
  claim if fails FaultAt(e) { e.is_in_object(coded) }
  claim if succeeds and result is none { (old @waiting).size == 0 and @waiting.size == 0 }

  // The references are found in order, and none is left out.
  claim if succeeds and result is some(finding) {
    if finding is :reference(_, link) | :closure(link) {
      link.begins(references, @remaining(words, tables), tables)
    } else {
      @remaining(words, tables) == references
    }
  }

  // Nor is any step left out, unless it's a null.
  claim if succeeds and result is some(finding) {
    (old @waiting).last() is some(next)
      and (old @waiting)[..(old @waiting).size - 1].is_prefix_of(@waiting)
      and any taken: Cursor {
        next.skips_to(taken, coded, tables.known())
          and taken.goes_on_to(@waiting, coded, tables.known())
          and taken.finds(finding, coded, tables.known())
      }
  }

  next = copy try @waiting.last()
  layout = tables.layouts.get_or_panic(next.view.item)
  cursor = next.past_nulls(layout, words, tables)
  step = tables.layouts.steps[layout.first_step + cursor.index]
  @move_on(cursor, layout, words, tables)

  at = cursor.view.at + step.offset
  match step.action {
    :reference(item) | :array(item) => {
      if words[at] == null { return :nothing }
      count = if step.action is :array(_) { words[at + 1] } else { 1 }
      link = Link { at, item: tables.types.term_id(item), count }
      :reference(layout.first_step + cursor.index, link)
    }
    :closure => {
      if words[at + 1] == null { return :nothing }
      item = tables.codes.get(words[at])?.captured
        else fail FaultAt { area: :heap, at, fault: :no_such_code }
      :closure(Link { at: at + 1, item: tables.types.term_id(item), count: 1 })
    }
    :in_place(item, count) => {
      @open(View { at, item, count }, words, tables)
      :nothing
    }
    :variant(first_case, case_count) => {
      if words[at] >= case_count { fail FaultAt { area: :heap, at, fault: :no_such_case } }
      case = first_case + Int(words[at])
      held = tables.layouts.cases[case]
      proof one_value(tables.known().shape(held), coded, at + 1)
      @open(View { at: at + 1, item: held, count: 1 }, words, tables)
      :case(case)
    }
  }
}

// A wide record may be mostly nulls, and this is much quicker than taking each as a step. It stops
// at the value's last step, whatever that is.
inline fn Cursor.past_nulls(self, layout: Layout, words: [u64], tables: Tables) -> Cursor {
  spec coded = tables.with_codes(words)
  spec known = tables.known()

  proved require known.layout(@view.item) == layout
  claim @skips_to(result, coded, known)
  claim references_from(@view, result.index, coded, known)
    == references_from(@view, @index, coded, known)

  var index = @index
  while is_null(tables.layouts.steps[layout.first_step + index], @view.at, words)
      and index + 1 < layout.step_count {
    invariant references_from(@view, index, coded, known)
      == references_from(@view, @index, coded, known)

    index += 1
  }

  Cursor { ..self, index }
}

inline fn is_null(step: Step, at: Size, words: [u64]) -> Bool {
  step.action is :reference(_) | :array(_) and words[at + step.offset] == null
}

// Makes a view's steps the next ones. This and `move_on` only take `words` for claims.
inline fn Walk.open(edit self, view: View, _words: [u64], tables: Tables) {
  spec coded = tables.with_codes(_words)

  proved require tables.agree()
  claim @remaining(_words, tables)
    == view.span(tables.known()).references(coded) + (old self).remaining(_words, tables)
  claim (old @waiting).is_prefix_of(@waiting)
    and has_opened(@waiting, view.at, view.item, view.count, tables.known())

  layout = tables.layouts.get_or_panic(view.item)
  proof begins_view(tables.known(), view, layout, coded)
  if view.count > 0 and layout.step_count > 0 { @waiting.push(Cursor { view, index: 0 }) }
}

// Moves the last cursor to just after `taken`, which is further along in the same value.
inline fn Walk.move_on(edit self, taken: Cursor, layout: Layout, _words: [u64], _tables: Tables) {
  spec coded = _tables.with_codes(_words)
  spec known = _tables.known()
  spec others = (old @waiting)[..(old @waiting).size - 1]

  require taken.index < layout.step_count
  proved require @waiting.last()?.view == taken.view,
    known.layout(taken.view.item) == layout,
    known.has_layout(taken.view.item, layout)
  claim @remaining(_words, _tables)
    == references_from(taken.view, taken.index + 1, coded, known)
      + last_to_first(others, coded, known)
  claim others.is_prefix_of(@waiting) and taken.has_next(@waiting, layout)

  view = taken.view
  if taken.index + 1 < layout.step_count {
    @waiting[@waiting.size - 1].index = taken.index + 1
  } else if view.count > 1 {
    rest = View { ..view, at: view.at + layout.size, count: view.count - 1 }
    proof begins_view(known, rest, layout, coded)
    @waiting[@waiting.size - 1] = Cursor { view: rest, index: 0 }
  } else {
    @waiting.pop()
  }
}
