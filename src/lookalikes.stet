// Tells from its layout alone that a new type agrees with one that an object has been read at.
//
// A generic function that calls itself can hold one object at a new type in each frame, and reading
// a large object again for each would take its size times the stack's depth. Such types mostly
// differ in their wrappers, or in parts that the object doesn't use.
part proofs/lookalikes

import ./faults { FaultAt }
import ./known { Known, steps_cover }
import ./layouts { Layout, Step }
import ./pieces { each_is_empty, one_value }
import ./shape { Reference, Words, splits_items }
import ./tables { Tables }
import ./usage { Usage }
import ./walk { View }

pub type Lookalikes {
  views: List<View>,  // The object has been read at each of these.
  usage: Usage,
}

// A part of a type that the object has been read at, and the same part of a new type. A reference
// that isn't used is null wherever the object has that part.
data Pair { seen: Step, new: Step, is_used: Bool = true }

// Each of the views has just these references.
pub spec fn Lookalikes.have(self, references: [Reference], words: Words, known: Known) -> Bool {
  opaque
  @usage.is_complete(words, known) and every view in @views {
    known.shapes.has(view.item)
      and view.span(known).references(words) == references
      and @usage.has_taken(view.at, view.step().action)
  }
}

pub fn Lookalikes.new(first: View, words: [u64], tables: Tables) -> Lookalikes fails FaultAt {
  spec references = first.span(tables.known()).references(tables.with_codes(words))

  proved require tables.layouts.shapes.has(first.item)
  claim if fails FaultAt(e) { e.is_in_object(tables.with_codes(words)) }
  claim if succeeds {
    result.have(references, tables.with_codes(words), tables.known())
  }

  var lookalikes = Lookalikes { views: [], usage: Usage.new() }
  lookalikes.add(first, words, tables)
  lookalikes
}

pub fn Lookalikes.add(edit self, view: View, words: [u64], tables: Tables) fails FaultAt {
  spec coded = tables.with_codes(words)
  spec references = view.span(tables.known()).references(coded)

  proved require tables.layouts.shapes.has(view.item), @have(references, coded, tables.known())
  claim if fails FaultAt(e) { e.is_in_object(coded) }
  claim if succeeds { @have(references, coded, tables.known()) }

  @usage.add(view, words, tables)
  @views.push(view)
}

// Whether a view surely agrees with the others. This gives up after about `effort` steps. It and
// its helpers only take `words` for claims.
pub fn Lookalikes.include(
  self,
  view: View,
  effort: Int,
  words: [u64],
  tables: Tables,
  references: ProofOnly<List<Reference>>,
) -> Bool {
  spec coded = tables.with_codes(words)

  proved require @have(references, coded, tables.known())
  claim if result { view.span(tables.known()).references(coded) == references }

  var steps_left = effort
  for seen in reverse @views {
    whole = Pair { seen: seen.step(), new: view.step() }
    if @are_alike(whole, edit steps_left, words, tables) { return true }

    if steps_left < 0 { break }
  }

  false
}

fn Lookalikes.are_alike(
  self,
  whole: Pair,
  edit steps_left: Int,
  words: [u64],
  tables: Tables,
) -> Bool {
  spec setting = @setting(words, tables)

  proved require setting.is_complete()
  claim if result { setting.agrees(whole) }

  var waiting: List<Pair> = [whole]
  while waiting.pop() is some(pair) {
    invariant if setting.all_agree(waiting) { setting.agrees(whole) }

    parts = @parts_of(pair, words, tables)
    steps_left -= 1 + (parts?.size else 0)
    if steps_left < 0 { return false }
    waiting.extend(parts else return false)
  }

  true
}

// Returns the smaller pairs that have to agree for this one to, or none if it may not even then.
fn Lookalikes.parts_of(self, pair: Pair, _words: [u64], tables: Tables) -> List<Pair>? {
  spec setting = @setting(_words, tables)

  proved require setting.is_complete()
  claim if result is some(parts) and setting.all_agree(parts) { setting.agrees(pair) }

  if pair.seen == pair.new { return [] }
  if pair.seen.offset != pair.new.offset { return none }

  match (pair.seen.action, pair.new.action) {
    (:reference(seen), :reference(new)) | (:array(seen), :array(new)) => {
      if pair.is_used and tables.types.term_id(seen) != tables.types.term_id(new) { return none }
      []
    }
    (:in_place(seen, count), :in_place(new, new_count)) if count == new_count => {
      (one, other) = (tables.layouts.get_or_panic(seen), tables.layouts.get_or_panic(new))
      if one.step_count != other.step_count { return none }

      // A size only matters if it says where the next item is.
      if count > 1 and one.size != other.size { return none }

      parts = List.filled_by(one.step_count, at => Pair {
        seen: tables.layouts.steps[one.first_step + at],
        new: tables.layouts.steps[other.first_step + at],
        is_used: @usage.steps.has(one.first_step + at),
      })

      proof items_agree(setting, pair, Items { seen, new, one, other, parts }, count)
      parts
    }
    (:variant(seen, count), :variant(new, new_count)) if count == new_count => {
      // A case that no value is in may hold anything, so it's only paired with itself.
      parts = List.filled_by(count, case => Pair {
        seen: case_step(seen + case, tables),
        new: case_step(
          if @usage.cases.has(seen + case) { new + case } else { seen + case },
          tables,
        ),
      })

      proof cases_agree(setting, pair, parts)
      parts
    }
    else => none
  }
}

fn case_step(case: Size, tables: Tables) -> Step {
  Step { offset: 0, action: :in_place(tables.layouts.cases[case], 1) }
}
