// Tells from its layout alone that a new type agrees with one that an object has been read at.
//
// A generic function that calls itself can hold one object at a new type in each frame, and reading
// a large object again for each would take its size times the stack's depth. Such types mostly
// differ in their wrappers, or in parts that the object doesn't use.
part proofs/lookalikes

import ./faults { FaultAt }
import ./known { Known, steps_cover }
import ./layouts { Layout, Step }
import ./pieces { each_is_empty, one_value }
import ./shape { Words, splits_items }
import ./tables { Tables }
import ./type_table { TypeId }
import ./usage { Usage }
import ./view { View }
import ./walk { Cursor, has_cursor, has_entered, has_opened }

pub type Lookalikes {
  views: List<View>,  // The object has been read at each of these.
  usage: Usage,
}

// A part of a type that the object has been read at, and the same part of a new type.
data Pair { seen: Step, new: Step }

// Each of the views has the same place and references as this one.
pub spec fn Lookalikes.agree_with(self, other: View, words: Words, known: Known) -> Bool {
  opaque
  @usage.is_complete(words, known) and every view in @views {
    known.shapes.has(view.item)
      and view.at == other.at
      and view.span(known).references(words) == other.span(known).references(words)
      and @usage.has_read(view, known)
  }
}

pub fn Lookalikes.new(first: View, words: [u64], tables: Tables) -> Lookalikes fails FaultAt {
  spec coded = tables.with_codes(words)

  proved require tables.agree(), tables.layouts.shapes.has(first.item)
  claim if fails FaultAt(e) { e.is_in_object(coded) }
  claim if succeeds { result.agree_with(first, coded, tables.known()) }

  var lookalikes = Lookalikes { views: [], usage: Usage.new() }
  lookalikes.add(first, words, tables)
  lookalikes
}

pub fn Lookalikes.add(edit self, view: View, words: [u64], tables: Tables) fails FaultAt {
  spec coded = tables.with_codes(words)

  proved require tables.agree(),
    tables.layouts.shapes.has(view.item),
    @agree_with(view, coded, tables.known())
  claim if fails FaultAt(e) { e.is_in_object(coded) }
  claim if succeeds { @agree_with(view, coded, tables.known()) }

  @usage.add(view, words, tables)
  @views.push(view)
}

// Whether a view surely agrees with the others. This gives up after about `effort` steps. It and
// its helpers only take `words` for claims.
pub fn Lookalikes.include(
  self,
  view: View,
  effort: Int,
  words: [u64],
  tables: Tables,
  first: ProofOnly<View>,
) -> Bool {
  spec coded = tables.with_codes(words)
  spec known = tables.known()

  proved require tables.agree(), @agree_with(first, coded, known), view.at == first.at
  claim if result {
    view.span(known).references(coded) == first.span(known).references(coded)
  }

  var steps_left = effort
  for seen in reverse @views {
    whole = Pair { seen: in_place(seen.item, seen.count), new: in_place(view.item, view.count) }
    if @are_alike(whole, edit steps_left, words, tables) { return true }
    if steps_left < 0 { break }
  }

  false
}

fn Lookalikes.are_alike(
  self,
  whole: Pair,
  edit steps_left: Int,
  words: [u64],
  tables: Tables,
) -> Bool {
  spec setting = @setting(words, tables)

  proved require setting.is_complete()
  claim if result { setting.agrees(whole) }

  var waiting: List<Pair> = [whole]
  while waiting.pop() is some(pair) {
    invariant if setting.all_agree(waiting) { setting.agrees(whole) }

    steps_left -= 1
    parts = @parts_of(pair, edit steps_left, words, tables) else return false
    if steps_left < 0 { return false }
    waiting.extend(parts)
  }

  true
}

// Returns the smaller pairs that have to agree for this one to, or none if it may not even then.
// Those that the object doesn't use are left out, though each still costs a step.
inline fn Lookalikes.parts_of(
  self,
  pair: Pair,
  edit steps_left: Int,
  _words: [u64],
  tables: Tables,
) -> List<Pair>? {
  spec setting = @setting(_words, tables)

  proved require setting.is_complete()
  claim if result is some(parts) and setting.all_agree(parts) { setting.agrees(pair) }

  if pair.seen == pair.new { return [] }
  if pair.seen.offset != pair.new.offset { return none }

  match (pair.seen.action, pair.new.action) {
    (:reference(seen), :reference(new)) | (:array(seen), :array(new)) => if tables.types.term_id(
      seen
    ) == tables.types.term_id(new) {
      []
    } else {
      none
    }
    (:in_place(seen, count), :in_place(new, new_count)) if count == new_count => {
      (one, other) = (tables.layouts.get_or_panic(seen), tables.layouts.get_or_panic(new))
      if one.step_count != other.step_count { return none }

      // A size only matters if it says where the next item is.
      if count > 1 and one.size != other.size { return none }

      steps_left -= one.step_count
      parts = @used_steps(one, other, tables)
      proof items_agree(setting, pair, Items { seen, new, one, other, parts }, count)
      parts
    }
    (:variant(seen, count), :variant(new, new_count)) if count == new_count => {
      steps_left -= count
      parts = @used_cases(seen, new, count, tables)
      proof cases_agree(setting, pair, parts)
      parts
    }
    else => none
  }
}

// Pairs two layouts' steps, apart from references that are null wherever the object has them.
fn Lookalikes.used_steps(self, seen: Layout, new: Layout, tables: Tables) -> List<Pair> {
  claim are_steps_paired(seen, new, seen.step_count, result, @usage, tables.known())

  var pairs = List<Pair>()
  pairs.reserve(seen.step_count)
  for at in 0..seen.step_count {
    pair = Pair {
      seen: tables.layouts.steps[seen.first_step + at],
      new: tables.layouts.steps[new.first_step + at],
    }

    if not pair.only_differs_in_target() or @usage.steps.has(seen.first_step + at) {
      pairs.push(pair)
    }
  }

  pairs
}

// Pairs two variants' cases, apart from those that none of the object's values is in.
fn Lookalikes.used_cases(self, seen: Size, new: Size, count: Size, tables: Tables) -> List<Pair> {
  claim are_cases_paired(seen, new, count, result, @usage, tables.known())

  var pairs = List<Pair>()
  pairs.reserve(count)
  for case in 0..count {
    invariant are_cases_paired(seen, new, case, pairs, @usage, tables.known())

    if @usage.cases.has(seen + case) {
      pairs.push(Pair {
        seen: in_place(tables.layouts.cases[seen + case], 1),
        new: in_place(tables.layouts.cases[new + case], 1),
      })
    }
  }

  pairs
}

fn Pair.only_differs_in_target(self) -> Bool {
  @seen.offset == @new.offset
    and (@seen.action, @new.action) is (:reference(_), :reference(_)) | (:array(_), :array(_))
}

fn in_place(item: TypeId, count: Size) -> Step {
  Step { offset: 0, action: :in_place(item, count) }
}
