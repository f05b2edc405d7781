// Why two steps agree if their parts do.
part of lookalikes

spec data Setting { targets: Set<TermId>, words: Words, known: Known }
spec data Position { at: Int }

spec fn Lookalikes.setting(self, words: [u64], layouts: Layouts) -> Setting {
  Setting { targets: @targets, words: layouts.with_codes(words), known: layouts.view() }
}

spec fn lead_to(references: [Reference], targets: Set<TermId>, known: Known) -> Bool {
  every reference in references {
    any target in targets { known.distinct_terms.get(target) == reference.item }
  }
}

// The new references are those that were seen, provided that the object could have those.
spec fn Setting.matches(self, seen: [Reference], new: [Reference]) -> Bool {
  not lead_to(seen, @targets, @known) or new == seen
}

spec fn Setting.agrees_at(self, pair: Pair, at: Int) -> Bool {
  @matches(@known.references(pair.seen, @words, at), @known.references(pair.new, @words, at))
}

spec fn Setting.agrees(self, pair: Pair) -> Bool {
  opaque
  every position: Position { @agrees_at(pair, position.at) }
}

spec fn Setting.all_agree(self, pairs: [Pair]) -> Bool {
  every pair in pairs { @agrees(pair) }
}

proof fn agrees_there(setting: Setting, pair: Pair, position: Position) {
  require setting.agrees(pair)
  claim setting.agrees_at(pair, position.at)
}

// These are the two layouts' steps, side by side.
spec fn are_paired(known: Known, one: Layout, other: Layout, parts: [Pair]) -> Bool {
  one.size == other.size
    and parts.size == one.step_count
    and parts.size == other.step_count
    and every at, part in parts {
      known.steps.get(one.first_step + at) == part.seen
        and known.steps.get(other.first_step + at) == part.new
    }
}

proof fn steps_match(
  setting: Setting,
  one: Layout,
  other: Layout,
  parts: [Pair],
  count: Int,
  at: Int,
) {
  require are_paired(setting.known, one, other, parts),
    setting.all_agree(parts),
    count <= parts.size
  claim setting.matches(
    setting.known.references_in_steps(one, count, setting.words, at),
    setting.known.references_in_steps(other, count, setting.words, at),
  )

  if count > 0 { steps_match(setting, one, other, parts, count - 1, at) }
}

spec fn Setting.shapes_match(self, seen: Shape, new: Shape, position: Position) -> Bool {
  opaque
  @matches(seen.references(@words, position.at), new.references(@words, position.at))
}

proof fn items_match(setting: Setting, seen: Shape, new: Shape, count: Int, at: Int) {
  words = setting.words

  require seen.size() == new.size(),
    every position: Position { setting.shapes_match(seen, new, position) }

  claim setting.matches(
    seen.references_in_each(count, words, at),
    new.references_in_each(count, words, at),
  )

  if count > 0 {
    last = at + (count - 1) * seen.size()
    items_match(setting, seen, new, count - 1, at)
    prove setting.shapes_match(seen, new, Position { at: last })
  }
}

proof fn items_agree(setting: Setting, pair: Pair, one: Layout, other: Layout, parts: [Pair]) {
  known = setting.known

  require pair.seen.action is :in_place(seen, count)
    and pair.new.action is :in_place(new, new_count)
    and count == new_count
    and known.has_layout(seen, one)
    and known.has_layout(new, other)
  require pair.seen.offset == pair.new.offset, are_paired(known, one, other, parts)

  claim if setting.all_agree(parts) { setting.agrees(pair) }

  if setting.all_agree(parts)
      and pair.seen.action is :in_place(seen, count)
      and pair.new.action is :in_place(new, _) {
    prove every position: Position {
      setting.shapes_match(known.shape(seen), known.shape(new), position)
    } by {
      steps_match(setting, one, other, parts, parts.size, position.at)
      steps_cover(known, one, known.shape(seen), setting.words, position.at)
      steps_cover(known, other, known.shape(new), setting.words, position.at)
    }

    prove every position: Position { setting.agrees_at(pair, position.at) } by {
      items_match(
        setting,
        known.shape(seen),
        known.shape(new),
        count,
        position.at + pair.seen.offset,
      )
    }
  }
}

proof fn cases_agree(setting: Setting, pair: Pair, parts: [Pair]) {
  known = setting.known

  require pair.seen.offset == pair.new.offset
  require pair.seen.action is :variant(seen, count)
    and pair.new.action is :variant(new, new_count)
    and count == new_count
    and parts.size == count
    and every case, part in parts {
      part.seen.offset == 0
        and part.new.offset == 0
        and part.seen.action is :in_place(one, 1)
        and known.cases.get(seen + case) == one
        and part.new.action is :in_place(other, 1)
        and known.cases.get(new + case) == other
    }

  claim if setting.all_agree(parts) { setting.agrees(pair) }

  if setting.all_agree(parts) {
    prove every position: Position { setting.agrees_at(pair, position.at) } by {
      at = position.at + pair.seen.offset
      if parts.get(setting.words.get(at) else 0) is some(part)
          and part.seen.action is :in_place(one, _)
          and part.new.action is :in_place(other, _) {
        agrees_there(setting, part, Position { at: at + 1 })
      }
    }
  }
}
