// Why two steps agree if their parts do.
part of lookalikes

spec data Setting { usage: Usage, words: Words, known: Known }
spec data Position { at: Int }

spec fn Lookalikes.setting(self, words: [u64], tables: Tables) -> Setting {
  Setting { usage: @usage, words: tables.with_codes(words), known: tables.known() }
}

spec fn Setting.is_complete(self) -> Bool {
  @known.is_right() and @usage.is_complete(@words, @known)
}

// The object has been read at this step, in a value that begins at `at`.
spec fn Setting.has_step(self, step: Step, at: Int) -> Bool {
  has_entered(@usage.reached, step.action, at + step.offset, @words, @known)
    and if step.action is :variant(first_case, _) {
      @usage.cases.has(first_case + (@words.get(at + step.offset) else 0))
    }
}

// The new references are those that were seen, provided that the object has the seen step there.
spec fn Setting.agrees_at(self, pair: Pair, at: Int) -> Bool {
  if @has_step(pair.seen, at) {
    @known.references(pair.new, @words, at) == @known.references(pair.seen, @words, at)
  }
}

spec fn Setting.agrees(self, pair: Pair) -> Bool {
  opaque
  every position: Position { @agrees_at(pair, position.at) }
}

spec fn Setting.all_agree(self, pairs: [Pair]) -> Bool {
  every pair in pairs { @agrees(pair) }
}

// Each of the layouts' first `count` steps is among the pairs, or is a reference that isn't used.
spec fn are_steps_paired(
  one: Layout,
  other: Layout,
  count: Int,
  pairs: [Pair],
  usage: Usage,
  known: Known,
) -> Bool {
  every at in 0..count {
    known.steps.get(one.first_step + at) is some(seen)
      and known.steps.get(other.first_step + at) is some(new)
      and (pairs.has(Pair { seen, new })
        or (Pair { seen, new }.only_differs_in_target()
          and not usage.steps.has(one.first_step + at)))
  }
}

// Each of the variants' first `count` cases is among the pairs, or isn't used.
spec fn are_cases_paired(
  one: Int,
  other: Int,
  count: Int,
  pairs: [Pair],
  usage: Usage,
  known: Known,
) -> Bool {
  every case in 0..count {
    if usage.cases.has(one + case) {
      known.cases.get(one + case) is some(seen)
        and known.cases.get(other + case) is some(new)
        and pairs.has(Pair { seen: in_place(seen, 1), new: in_place(new, 1) })
    }
  }
}

// Two types that are held in place, and their layouts' steps.
spec data Items { seen: Size, new: Size, one: Layout, other: Layout, parts: List<Pair> }

spec fn Setting.has_items(self, items: Items) -> Bool {
  @known.layout(items.seen) == items.one
    and @known.has_layout(items.seen, items.one)
    and @known.has_layout(items.new, items.other)
    and items.one.step_count == items.other.step_count
    and are_steps_paired(items.one, items.other, items.one.step_count, items.parts, @usage, @known)
}

// From this cursor on, the value has the same references at both types, and the next value has been
// reached.
spec fn Setting.matches_from(self, items: Items, cursor: Cursor) -> Bool {
  view = cursor.view
  @known.references_in_steps(items.one, cursor.index, @words, view.at)
      == @known.references_in_steps(items.other, cursor.index, @words, view.at)
    and (view.count <= 1
      or has_cursor(@usage.reached, view.at + items.one.size, items.seen, view.count - 1, 0))
}

proof fn steps_match(setting: Setting, items: Items, cursor: Cursor) {
  (words, known) = (setting.words, setting.known)

  require setting.is_complete(), setting.has_items(items), setting.all_agree(items.parts)
  require cursor.view.item == items.seen, setting.usage.has_passed(cursor, words, known)

  claim setting.matches_from(items, cursor)

  decreases items.one.step_count - cursor.index

  at = cursor.view.at
  pair = Pair {
    seen: known.steps[items.one.first_step + cursor.index],
    new: known.steps[items.other.first_step + cursor.index],
  }

  prove setting.has_step(pair.seen, at)
  if cursor.index + 1 < items.one.step_count {
    steps_match(setting, items, Cursor { ..cursor, index: cursor.index + 1 })
  }
}

proof fn items_match(setting: Setting, items: Items, count: Size, at: Int) {
  (words, known) = (setting.words, setting.known)
  (seen, new) = (known.shape(items.seen), known.shape(items.new))

  require setting.is_complete(), setting.has_items(items), setting.all_agree(items.parts)
  require count <= 1 or items.one.size == items.other.size
  require has_opened(setting.usage.reached, at, items.seen, count, known)

  claim seen.references_in_each(count, words, at) == new.references_in_each(count, words, at)

  decreases count

  if items.one.step_count == 0 {
    // Neither type has any references.
    each_is_empty(seen, count, words, at)
    each_is_empty(new, count, words, at)  // It has as many steps as the other.
  } else if count > 0 {
    if setting.usage.reached.first_where(
      it => it.view.at == at
        and it.view.item == items.seen
        and it.view.count == count
        and it.index == 0
    ) is some(cursor) {
      steps_match(setting, items, cursor)
    }

    steps_cover(known, items.one, seen, words, at)
    steps_cover(known, items.other, new, words, at)
    one_value(seen, words, at)
    if count > 1 {
      splits_items(seen, 1, count, words, at)
      splits_items(new, 1, count, words, at)
      items_match(setting, items, count - 1, at + items.one.size)
    }
  }
}

proof fn items_agree(setting: Setting, pair: Pair, items: Items, count: Size) {
  require pair.seen.action == :in_place(items.seen, count),
    pair.new.action == :in_place(items.new, count),
    pair.seen.offset == pair.new.offset
  require setting.is_complete(), setting.has_items(items)
  require count <= 1 or items.one.size == items.other.size
  claim if setting.all_agree(items.parts) { setting.agrees(pair) }

  if setting.all_agree(items.parts) {
    prove every position: Position { setting.agrees_at(pair, position.at) } by {
      at = position.at + pair.seen.offset
      if setting.has_step(pair.seen, position.at) { items_match(setting, items, count, at) }
    }
  }
}

proof fn cases_agree(setting: Setting, pair: Pair, parts: [Pair]) {
  known = setting.known

  require setting.is_complete(), pair.seen.offset == pair.new.offset
  require pair.seen.action is :variant(seen, count)
    and pair.new.action is :variant(new, new_count)
    and count == new_count
    and are_cases_paired(seen, new, count, parts, setting.usage, known)

  claim if setting.all_agree(parts) { setting.agrees(pair) }

  if setting.all_agree(parts) {
    prove every position: Position { setting.agrees_at(pair, position.at) } by {
      at = position.at + pair.seen.offset
      if setting.has_step(pair.seen, position.at) {
        if pair.seen.action is :variant(seen, _)
            and known.cases.get(seen + (setting.words.get(at) else 0)) is some(one) {
          one_value(known.shape(one), setting.words, at + 1)
        }
      }
    }
  }
}
