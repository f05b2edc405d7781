// What a layout's steps stand for, and why they lead to all of a value's references and no others.
import ./layouts { max_copied_steps }
import ./shape { Reference, Shape, Span, Words, offset_of, references_in_fields }

// The parts of a value that its layout has steps for.
pub spec fn pieces_of(shape: Shape) -> [Span] {
  match shape.term.form {
    :number | :unknown => []
    :reference | :array | :closure => [Span { at: 0, shape }]
    :record | :named(_) => pieces_of_fields(shape.parts, shape.parts.size)
    :repeat(1) => pieces_of_fields(shape.parts, 1)
    :repeat(count) => if shape.parts.size > 0 and pieces_of(shape.parts[0]).size > 0 and count > 0 {
      [Span { at: 0, shape: shape.parts[0], count }]
    } else {
      []
    }
    :variant => if any part in shape.parts { pieces_of(part).size > 0 } {
      [Span { at: 0, shape }]
    } else {
      []
    }
  }
}

pub spec fn pieces_of_fields(fields: [Shape], count: Int) -> [Span] {
  if not 0 < count <= fields.size { return [] }

  at = offset_of(fields, count - 1)
  inner = pieces_of(fields[count - 1])
  pieces_of_fields(fields, count - 1)
    + if inner.size > max_copied_steps {
      [Span { at, shape: fields[count - 1] }]
    } else {
      shifted(inner, at)
    }
}

pub spec fn shifted(pieces: [Span], offset: Int) -> [Span] {
  pieces.map(piece => Span { ..piece, at: offset + piece.at })
}

pub spec fn references_in_pieces(pieces: [Span], words: Words, at: Int) -> [Reference] {
  last = pieces.last() else return []
  references_in_pieces(pieces[..pieces.size - 1], words, at)
    + last.shape.references_in_each(last.count, words, at + last.at)
}

pub proof fn pieces_cover(shape: Shape, words: Words, at: Int) {
  claim references_in_pieces(pieces_of(shape), words, at) == shape.references(words, at)

  if shape.term.form is :record | :named(_) {
    field_pieces_cover(shape.parts, shape.parts.size, words, at)
  } else if shape.term.form is :repeat(1) {
    if shape.parts.size > 0 { field_pieces_cover(shape.parts, 1, words, at) }
  } else if shape.term.form is :repeat(count) {
    if shape.parts.size > 0 and pieces_of(shape.parts[0]).size == 0 {
      each_is_empty(shape.parts[0], count, words, at)
    }
  } else if shape.term.form is :variant {
    case = Int(words.get(at) else 0)
    if case < shape.parts.size { pieces_cover(shape.parts[case], words, at + 1) }
    one_value(shape, words, at)
  }
}

pub proof fn one_value(shape: Shape, words: Words, at: Int) {
  claim shape.references_in_each(1, words, at) == shape.references(words, at)
}

pub proof fn each_is_empty(shape: Shape, count: Int, words: Words, at: Int) {
  require pieces_of(shape).size == 0
  claim shape.references_in_each(count, words, at).size == 0

  if count > 0 {
    each_is_empty(shape, count - 1, words, at)
    pieces_cover(shape, words, at + (count - 1) * shape.size())
  }
}

proof fn field_pieces_cover(fields: [Shape], count: Int, words: Words, at: Int) {
  claim references_in_pieces(pieces_of_fields(fields, count), words, at)
    == references_in_fields(fields, count, words, at)

  if 0 < count <= fields.size {
    field = fields[count - 1]
    offset = offset_of(fields, count - 1)
    field_pieces_cover(fields, count - 1, words, at)
    pieces_cover(field, words, at + offset)
    one_value(field, words, at + offset)
    if pieces_of(field).size <= max_copied_steps {
      join_shifted(pieces_of_fields(fields, count - 1), pieces_of(field), offset, words, at)
    }
  }
}

proof fn join_shifted(first: [Span], second: [Span], offset: Int, words: Words, at: Int) {
  claim references_in_pieces(first + shifted(second, offset), words, at)
    == references_in_pieces(first, words, at) + references_in_pieces(second, words, at + offset)

  if second.size > 0 {
    rest = second[..second.size - 1]
    join_shifted(first, rest, offset, words, at)
  }
}

pub proof fn first_piece(pieces: [Span], words: Words, at: Int) {
  require pieces.size > 0
  claim references_in_pieces(pieces, words, at)
    == pieces[0].shape.references_in_each(pieces[0].count, words, at + pieces[0].at)
      + references_in_pieces(pieces[1..], words, at)

  if pieces.size > 1 { first_piece(pieces[..pieces.size - 1], words, at) }
}
