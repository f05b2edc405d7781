// Lists an object's references under one type, in order and without following them, so that two
// types' lists can be compared. It doesn't recurse, since a type can be as deep as the stack.
import ./known { Known }
import ./layouts { Layouts, Step }
import ./pieces {
  each_is_empty, first_piece, one_value, pieces_cover, pieces_of, references_in_pieces,
}
import ./shape { Reference, Span, splits_items }
import ./space { null }
import ./term_table { TermId }
import ./type_table { TypeId }

// `count` values of the type `item`, from the position `at`.
pub data View { at: Size, item: TypeId, count: Size }

// The word at `at` is an address other than null, where `count` values of `item` should be.
pub data Link { at: Size, item: TermId, count: u64 }

pub data NoSuchCase { at: Size }

pub type Walk {
  // The last step is the next, and their offsets are from the start of the words.
  steps: List<Step>,
  pieces: ProofOnly<List<Span>>,
}

pub spec fn View.span(self, known: Known) -> Span {
  Span { at: @at, shape: known.shape(@item), count: @count }
}

pub spec fn Link.stands_for(self, reference: Reference, layouts: Layouts) -> Bool {
  @at == reference.at
    and @count == reference.count
    and layouts.types.term_table.terms.get(@item) == reference.item
}

pub spec fn Walk.is_valid(self, layouts: Layouts) -> Bool {
  layouts.view().are_steps(@steps, @pieces)
}

pub spec fn Walk.remaining(self, words: [u64]) -> [Reference] { last_to_first(@pieces, words) }

spec fn last_to_first(pieces: [Span], words: [u64]) -> [Reference] {
  last = pieces.last() else return []
  last.references(words) + last_to_first(pieces[..pieces.size - 1], words)
}

// This only takes `words` and `layouts` for its claim.
pub fn Walk.new(view: View, _words: [u64], _layouts: Layouts) -> Walk {
  proved require _layouts.shapes.has(view.item)
  claim result.is_valid(_layouts)
    and result.remaining(_words) == view.span(_layouts.view()).references(_words)

  Walk {
    steps: [Step { offset: view.at, action: :in_place(view.item, view.count) }],
    pieces: proof_only([view.span(_layouts.view())]),
  }
}

pub fn Walk.next(edit self, words: [u64], layouts: Layouts) -> Link? fails NoSuchCase {
  spec references = (old self).remaining(words)

  proved require @is_valid(layouts)
  claim if succeeds and result is none { references.size == 0 }
  claim if succeeds and result is some(link) {
    @is_valid(layouts)
      and references.size > 0
      and link.stands_for(references[0], layouts)
      and @remaining(words) == references[1..]
  }

  while @steps.pop() is some(step) {
    invariant @is_valid(layouts) and @remaining(words) == references

    spec piece = @pieces[@pieces.size - 1]
    prove layouts.view().is_step(step, piece)
    @pieces = proof_only(@pieces[..@pieces.size - 1])
    at = step.offset
    proof one_value(piece.shape, words, at)
    match step.action {
      :reference(item) | :array(item) => if words[at] != null {
        count = if step.action is :array(_) { words[at + 1] } else { 1 }
        return Link { at, item: layouts.types.term_id(item), count }
      }
      :in_place(item, count) => @open(View { at, item, count }, words, layouts)
      :variant(first_case, case_count) => {
        if words[at] >= case_count { fail NoSuchCase { at } }
        held = layouts.cases[first_case + Int(words[at])]
        proof one_value(layouts.shape(held), words, at + 1)
        @open(View { at: at + 1, item: held, count: 1 }, words, layouts)
      }
    }
  }

  none
}

// Makes the steps of a view's first value the next ones, with one more for its other values.
fn Walk.open(edit self, view: View, _words: [u64], layouts: Layouts) {
  spec span = view.span(layouts.view())
  spec rest = (old self).remaining(_words)

  proved require @is_valid(layouts)
  claim @is_valid(layouts) and @remaining(_words) == span.references(_words) + rest

  layout = layouts.known(view.item)
  if layout.step_count == 0 or view.count == 0 {
    prove if view.count > 0 { span.references(_words).size == 0 } by {
      each_is_empty(span.shape, span.count, _words, span.at)
    }

    return
  }

  spec others = Span { ..span, at: span.at + layout.size, count: span.count - 1 }
  proof splits_items(span.shape, 1, span.count, _words, span.at)
  proof one_value(span.shape, _words, span.at)
  proof pieces_cover(span.shape, _words, span.at)
  if view.count > 1 {
    @steps.push(Step {
      offset: view.at + layout.size,
      action: :in_place(view.item, view.count - 1),
    })

    @pieces = proof_only(@pieces + [others])
  }

  spec pieces = pieces_of(span.shape)
  for index in reverse 0..layout.step_count {
    invariant @is_valid(layouts)
    invariant references_in_pieces(pieces[..index], _words, span.at) + @remaining(_words)
      == span.references(_words) + rest

    step = layouts.steps[layout.first_step + index]
    spec piece = Span { ..pieces[index], at: view.at + step.offset }
    prove layouts.view().is_step(step, pieces[index])
    prove references_in_pieces(pieces[..index + 1], _words, span.at)
      == references_in_pieces(pieces[..index], _words, span.at) + piece.references(_words)
    @steps.push(Step { ..step, offset: view.at + step.offset })
    @pieces = proof_only(@pieces + [piece])
  }
}
