// What a walk has left to do.
part of walk

// The references that haven't been found yet, in order.
pub spec fn Walk.remaining(self, words: [u64], tables: Tables) -> [Reference] {
  last_to_first(@waiting, tables.with_codes(words), tables.known())
}

spec fn last_to_first(cursors: [Cursor], words: Words, known: Known) -> [Reference] {
  last = cursors.last() else return []
  references_from(last.view, last.index, words, known)
    + last_to_first(cursors[..cursors.size - 1], words, known)
}

// A view's references, apart from those of its first value's steps before `index`.
spec fn references_from(view: View, index: Int, words: Words, known: Known) -> [Reference] {
  layout = known.layout(view.item) else return []
  known.references_in_steps(layout, index, words, view.at)
    + known.shape(view.item).references_in_each(view.count - 1, words, view.at + layout.size)
}

// The link stands for the first of the references, and the others are `rest`.
pub spec fn Link.begins(self, references: [Reference], rest: [Reference], tables: Tables) -> Bool {
  references.size > 0
    and @at == references[0].at
    and @count == references[0].count
    and tables.types.term_table.terms.get(@item) == references[0].item
    and rest == references[1..]
}

proof fn begins_view(known: Known, view: View, layout: Layout, words: Words) {
  span = view.span(known)

  require known.layout(view.item) == layout, known.has_layout(view.item, layout)

  claim span.references(words)
    == if view.count > 0 and layout.step_count > 0 {
      references_from(view, 0, words, known)
    } else {
      []
    }

  if layout.step_count == 0 {
    each_is_empty(span.shape, span.count, words, span.at)
  } else if view.count > 0 {
    splits_items(span.shape, 1, span.count, words, span.at)
    steps_cover(known, layout, span.shape, words, span.at)
  }
}

pub spec fn has_cursor(cursors: [Cursor], at: Int, item: TypeId, count: Int, index: Int) -> Bool {
  any cursor in cursors {
    cursor.view.at == at
      and cursor.view.item == item
      and cursor.view.count == count
      and cursor.index == index
  }
}

// One of the cursors is at the start of these values, unless they have no steps.
pub spec fn has_opened(cursors: [Cursor], at: Int, item: TypeId, count: Int, known: Known) -> Bool {
  known.layout(item) is some(layout)
    and (count <= 0 or layout.step_count == 0 or has_cursor(cursors, at, item, count, 0))
}

// One of the cursors is at the start of whatever the action holds in place.
pub spec fn has_entered(
  cursors: [Cursor],
  action: Action,
  at: Int,
  words: Words,
  known: Known,
) -> Bool {
  match action {
    :reference(_) | :array(_) | :closure => true
    :in_place(item, count) => has_opened(cursors, at, item, count, known)
    :variant(first_case, case_count) => words.get(at) is some(case)
      and case < case_count
      and known.cases.get(first_case + case) is some(held)
      and has_opened(cursors, at + 1, held, 1, known)
  }
}

// Only references that are null lie between this cursor and the later one.
pub spec fn Cursor.skips_to(self, later: Cursor, words: Words, known: Known) -> Bool {
  later.view == @view
    and @index <= later.index
    and known.layout(@view.item) is some(layout)
    and every position in layout.first_step + @index..layout.first_step + later.index {
      known.steps.get(position) is some(step)
        and step.action is :reference(_) | :array(_)
        and words.get(@view.at + step.offset) == null
    }
}

// One of the cursors is at the view's next step, if it has one.
pub spec fn Cursor.has_next(self, cursors: [Cursor], layout: Layout) -> Bool {
  if @index + 1 < layout.step_count {
    has_cursor(cursors, @view.at, @view.item, @view.count, @index + 1)
  } else {
    @view.count <= 1 or has_cursor(cursors, @view.at + layout.size, @view.item, @view.count - 1, 0)
  }
}

// The cursors have all that comes straight after this one's step.
pub spec fn Cursor.goes_on_to(self, cursors: [Cursor], words: Words, known: Known) -> Bool {
  known.layout(@view.item) is some(layout)
    and @index < layout.step_count
    and known.steps.get(layout.first_step + @index) is some(step)
    and @has_next(cursors, layout)
    and has_entered(cursors, step.action, @view.at + step.offset, words, known)
}

// The finding tells of a reference other than null, or a case, if this cursor's step has one.
pub spec fn Cursor.finds(self, finding: Finding, words: Words, known: Known) -> Bool {
  layout = known.layout(@view.item) else return false
  step = known.steps.get(layout.first_step + @index) else return false
  word = words.get(@view.at + step.offset) else null
  match step.action {
    :reference(_) | :array(_) => word == null
      or (finding is :reference(position, _) and position == layout.first_step + @index)
    :variant(first_case, _) => finding is :case(position) and position == first_case + word
    :closure | :in_place(..) => true
  }
}
