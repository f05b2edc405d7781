// Facts about where references lie.
part of shape

pub proof fn splits_items(shape: Shape, first: Int, count: Int, words: Words, at: Int) {
  require 0 <= first <= count
  claim shape.references_in_each(count, words, at)
    == shape.references_in_each(first, words, at)
      + shape.references_in_each(count - first, words, at + first * shape.size())

  if first < count { splits_items(shape, first, count - 1, words, at) }
}

// A value's references are among its own words.
pub proof fn references_lie_within(shape: Shape, words: Words, at: Int) {
  claim every reference in shape.references(words, at) {
    at <= reference.at < at + shape.size() and 0 <= reference.at < words.bare.size
  }

  if shape.term.form is :record | :named(_) {
    fields_lie_within(shape.parts, shape.parts.size, words, at)
  } else if shape.term.form is :repeat(count) {
    // This is the induction's step for a repeat.
    if shape.parts.size > 0 { items_lie_within(shape.parts[0], count, words, at) }
  } else if shape.term.form is :variant {
    case = Int(words.get(at) else 0)
    if case < shape.parts.size { references_lie_within(shape.parts[case], words, at + 1) }
  }
}

pub proof fn items_lie_within(shape: Shape, count: Int, words: Words, at: Int) {
  claim every reference in shape.references_in_each(count, words, at) {
    at <= reference.at < at + count * shape.size() and 0 <= reference.at < words.bare.size
  }

  if count > 0 {
    items_lie_within(shape, count - 1, words, at)
    references_lie_within(shape, words, at + (count - 1) * shape.size())
  }
}

pub proof fn fields_lie_within(fields: [Shape], count: Int, words: Words, at: Int) {
  require 0 <= count <= fields.size
  claim every reference in references_in_fields(fields, count, words, at) {
    at <= reference.at < at + offset_of(fields, count) and 0 <= reference.at < words.bare.size
  }

  if count > 0 {
    fields_lie_within(fields, count - 1, words, at)
    references_lie_within(fields[count - 1], words, at + offset_of(fields, count - 1))
  }
}
