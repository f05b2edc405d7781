// Tells from its layout alone that a new type agrees with one that an object has been read at.
//
// A generic function that calls itself can hold one object at a new type in each frame, and reading
// a large object again for each would take its size times the stack's depth. Such types mostly
// differ in their wrappers, or in the targets of references that the object doesn't have.
part proofs/lookalikes

import ./known { Known, steps_cover }
import ./layouts { Layout, Layouts, Step }
import ./shape { Reference, Shape, Words }
import ./term_table { TermId }
import ./walk { NoSuchCase, NoSuchCode, View, Walk }

pub type Lookalikes {
  views: List<View>,     // The object has been read at each of these.
  targets: Set<TermId>,  // These are the types that its references lead to.
}

// A part of a type that the object has been read at, and the same part of a new type.
data Pair { seen: Step, new: Step }

// Each of the views has just these references.
pub spec fn Lookalikes.have(self, references: [Reference], words: Words, known: Known) -> Bool {
  opaque
  lead_to(references, @targets, known) and every view in @views {
    known.shapes.has(view.item) and view.span(known).references(words) == references
  }
}

pub fn Lookalikes.new(first: View, words: [u64], layouts: Layouts) -> Lookalikes
    fails NoSuchCase | NoSuchCode {
  spec references = first.span(layouts.view()).references(layouts.with_codes(words))

  proved require layouts.shapes.has(first.item)
  claim if fails NoSuchCode(bad) { layouts.with_codes(words).lacks_code(bad.at) }
  claim if succeeds {
    result.have(references, layouts.with_codes(words), layouts.view())
  }

  var walk = Walk.new(first), targets = Set<TermId>()
  spec var done = 0
  while walk.next(words, layouts) is some(link) {
    invariant 0 <= done <= references.size and walk.remaining(words, layouts) == references[done..]
    invariant lead_to(references[..done], targets, layouts.view())

    targets.add(link.item)
    spec done += 1
  }

  Lookalikes { views: [first], targets }
}

pub fn Lookalikes.add(edit self, view: View) { @views.push(view) }

// Whether a view surely agrees with the others. This gives up after about `effort` steps. It and
// its helpers only take `words` for claims.
pub fn Lookalikes.include(
  self,
  view: View,
  effort: Int,
  words: [u64],
  layouts: Layouts,
  references: ProofOnly<List<Reference>>,
) -> Bool {
  spec coded = layouts.with_codes(words)

  proved require @have(references, coded, layouts.view())
  claim if result { view.span(layouts.view()).references(coded) == references }

  var steps_left = effort
  for seen in reverse @views {
    whole = Pair { seen: seen.step(), new: view.step() }
    if @are_alike(whole, edit steps_left, words, layouts) { return true }

    if steps_left < 0 { break }
  }

  false
}

fn Lookalikes.are_alike(
  self,
  whole: Pair,
  edit steps_left: Int,
  words: [u64],
  layouts: Layouts,
) -> Bool {
  spec setting = @setting(words, layouts)

  claim if result { setting.agrees(whole) }

  var waiting: List<Pair> = [whole]
  while waiting.pop() is some(pair) {
    invariant if setting.all_agree(waiting) { setting.agrees(whole) }

    parts = @parts_of(pair, words, layouts)
    steps_left -= 1 + (parts?.size else 0)
    if steps_left < 0 { return false }
    waiting.extend(parts else return false)
  }

  true
}

// Returns the smaller pairs that have to agree for this one to, or none if it may not even then.
fn Lookalikes.parts_of(self, pair: Pair, _words: [u64], layouts: Layouts) -> List<Pair>? {
  spec setting = @setting(_words, layouts)

  claim if result is some(parts) and setting.all_agree(parts) { setting.agrees(pair) }

  if pair.seen == pair.new { return [] }
  if pair.seen.offset != pair.new.offset { return none }

  match (pair.seen.action, pair.new.action) {
    (:reference(seen), :reference(new)) | (:array(seen), :array(new)) => {
      // If no reference leads to the target, then this one is null or in a case that isn't used.
      target = layouts.types.term_id(seen)
      if target != layouts.types.term_id(new) and @targets.has(target) { return none }
      []
    }
    (:in_place(seen, count), :in_place(new, new_count)) if count == new_count => {
      (one, other) = (layouts.known(seen), layouts.known(new))
      if one.size != other.size or one.step_count != other.step_count { return none }
      parts = List.filled_by(one.step_count, at => Pair {
        seen: layouts.steps[one.first_step + at],
        new: layouts.steps[other.first_step + at],
      })

      proof items_agree(setting, pair, one, other, parts)
      parts
    }
    (:variant(seen, count), :variant(new, new_count)) if count == new_count => {
      parts = List.filled_by(count, case => Pair {
        seen: case_step(seen + case, layouts),
        new: case_step(new + case, layouts),
      })

      proof cases_agree(setting, pair, parts)
      parts
    }
    else => none
  }
}

fn case_step(case: Size, layouts: Layouts) -> Step {
  Step { offset: 0, action: :in_place(layouts.cases[case], 1) }
}
