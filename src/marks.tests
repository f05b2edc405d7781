// These are at and around the ends of blocks.
const edges = [0, 1, 2, 62, 63, 64, 65, 127, 128, 129, 191, 192, 200]

test "a second object is the same as the first, apart from it, or refused" {
  for start in edges {
    for end in edges.filter(edge => edge > start) {
      for other_start in edges {
        for other_end in edges.filter(edge => edge > other_start) {
          var marks = Marks.new(200, 0)
          expect marks.add_object(start, end - start) == :first

          expected: Sighting = if start == other_start and end == other_end {
            :again
          } else if end <= other_start or other_end <= start {
            :first
          } else {
            :overlaps
          }

          expect marks.add_object(other_start, other_end - other_start) == expected
        }
      }
    }
  }
}

test "neighbors aren't mistaken for one object" {
  middle = each(1, 63, 64, 65, 128)
  var marks = Marks.new(200, 0)
  expect marks.add_object(0, middle) == :first and marks.add_object(middle, 70) == :first
  expect marks.add_object(0, middle) == :again and marks.add_object(middle, 70) == :again
  expect marks.objects == 2
  expect marks.add_object(0, middle + 70) == :overlaps
}

test "live words are copied in order" (objects: List<(u8, Bool)>) {
  from = Space { words: List.filled_by(objects.sum(((size, _)) => Int(size) + 1), at => u64(at)) }
  var marks = Marks.new(from.words.size, 0), at = 0, kept = List<u64>()
  for (extra, is_live) in objects {
    size = Int(extra) + 1
    if is_live {
      expect marks.add_object(at, size) == :first
      kept.extend(from.words[at..at + size])
    }

    at += size
  }

  var stack = List<u64>()
  expect marks.evacuate(from, edit stack, [7, 7]) == Space { base: from.end(), words: kept }
}

test "only the words that were marked as references are changed" {
  from = Space { base: 10, words: [0, 0, 14, 14, 12, 12] }
  var marks = Marks.new(6, 3), stack: List<u64> = [12, 12, 16]
  _ = marks.add_object(2, 2)
  _ = marks.add_object(4, 2)
  marks.add_heap_reference(2)
  marks.add_heap_reference(5)
  marks.add_stack_reference(1)
  marks.add_stack_reference(2)
  expect marks.evacuate(from, edit stack, []) == Space { base: 16, words: [18, 14, 12, 16] }
  expect stack == [12, 16, 20]
}

test "a stack reference is updated once, however often it's marked" {
  at = each(0, 63, 64, 129)
  var marks = Marks.new(1, 130), stack = List.filled(130, u64(1))
  _ = marks.add_object(0, 1)
  for _ in 0..2 { marks.add_stack_reference(at) }
  _ = marks.evacuate(Space { words: [7] }, edit stack, [])
  expect stack[at] == 2 and stack.count(word => word == 1) == 129
}
