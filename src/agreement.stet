// Checks that an object's types agree. Objects are bare, so the type that each was first reached by
// is kept beside the heap while it's traced, and each other type is compared with that one.
//
// Four files share the job:
// - This one decides whether an object has to be read for a new type. If so, it walks the object at
//   both types, and compares their references.
// - walk.stet is the only one that reads the object's words.
// - usage.stet walks a large object, and notes which references and cases of its layouts it uses.
// - lookalikes.stet spares a large object from being read again, if a new type's layout only
//   differs from one that it has been read at in the parts that it doesn't use.
import ./census { Census }
import ./extent { Extent }
import ./faults { FaultAt }
import ./first_items { FirstItems }
import ./known { Known }
import ./lookalikes { Lookalikes }
import ./tables { Tables }
import ./view { View }
import ./walk { Walk }

// An object of up to this many words is as quick to read as its types' layouts are to compare.
const small_size = 16

pub type Agreement {
  first_items: FirstItems,

  // These have been compared, so that a large object isn't read again for each reference to it.
  agreed: Set<View>,

  // Each large object that has more than one type is here, under its first view.
  lookalikes: Map<View, Lookalikes>,
}

pub spec fn Agreement.describes(self, census: Census, known: Known) -> Bool {
  opaque
  words = census.before.words(:heap)
  (every object in census.objects {
    0 <= object.at <= 1 << 56
      and @first_items.get(object.at) is some(item)
      and known.shapes.get(item) == object.shape
  })
    and (every view in @agreed {
      known.shapes.has(view.item) and census.has_twin(view.span(known))
    })
    and every first, lookalikes in @lookalikes {
      known.shapes.has(first.item) and lookalikes.agree_with(first, words, known)
    }
}

pub fn Agreement.new(heap_size: Size) -> Agreement {
  Agreement { first_items: FirstItems.new(heap_size), agreed: Set(), lookalikes: Map() }
}

// Records the first view of an object. It only takes `tables` for claims.
pub inline fn Agreement.add_object(
  edit self,
  view: View,
  _tables: Tables,
  census: ProofOnly<Census>,
) {
  spec known = _tables.known()

  proved require @describes(census, known),
    known.shapes.has(view.item),
    every object in census.objects { object.at != view.at }
  claim @describes(census.with_object(view.span(known)), known)

  @first_items.add(view.at, view.item)
}

// Whether a later view of an object agrees with the first.
pub inline fn Agreement.admits(
  edit self,
  view: View,
  words: [u64],
  tables: Tables,
  census: ProofOnly<Census>,
) -> Bool fails FaultAt {
  spec known = tables.known()
  spec span = view.span(known)

  proved require tables.agree(),
    @describes(census, known),
    tables.with_codes(words) == census.before.words(:heap)
  proved require known.shapes.has(view.item),
    span.size() > 0,
    census.extents().has(Extent { at: span.at, size: span.size() })
  claim if fails FaultAt(e) { e.is_in_object(tables.with_codes(words)) }
  claim if succeeds and result { @describes(census, known) and census.has_twin(span) }
  claim if succeeds and not result { census.has_rival(span) }

  spec object =
    census.objects.first_where(it => it.at == span.at and it.size() == span.size()) else span
  item = @first_items.get(view.at) else panic("the object has been added")
  prove census.objects.has(object) and object.at == span.at and object.size() == span.size()
  prove known.shapes.get(item) == object.shape
  if item == view.item { return true }

  if @agreed.has(view) { return true }

  size = view.count * tables.layouts.get_or_panic(view.item).size
  first = View { at: view.at, item, count: size / tables.layouts.get_or_panic(item).size }
  prove first.span(known) == object
  agrees = if size <= small_size {
    have_same_references(first, view, words, tables)
  } else {
    @compare_large(first, view, size, words, tables, census)
  }

  if agrees { @agreed.add(view) }
  agrees
}

fn Agreement.compare_large(
  edit self,
  first: View,
  view: View,
  size: Size,
  words: [u64],
  tables: Tables,
  _census: ProofOnly<Census>,
) -> Bool fails FaultAt {
  spec known = tables.known()
  spec coded = tables.with_codes(words)
  spec references = first.span(known).references(coded)

  proved require tables.agree(), @describes(_census, known), coded == _census.before.words(:heap)
  proved require known.shapes.has(first.item), known.shapes.has(view.item), view.at == first.at
  claim if fails FaultAt(e) { e.is_in_object(coded) }
  claim if succeeds {
    @describes(_census, known) and result == (view.span(known).references(coded) == references)
  }

  edit lookalikes = @lookalikes.get_or_insert_by(first, () => Lookalikes.new(first, words, tables))
  if lookalikes.include(view, size, words, tables, proof_only(first)) { return true }
  if not have_same_references(first, view, words, tables) { return false }
  lookalikes.add(view, words, tables)
  true
}

fn have_same_references(one: View, other: View, words: [u64], tables: Tables) -> Bool
    fails FaultAt {
  spec coded = tables.with_codes(words)
  spec are_same =
    one.span(tables.known()).references(coded) == other.span(tables.known()).references(coded)

  proved require tables.agree()
  claim if fails FaultAt(e) { e.is_in_object(coded) }
  claim if succeeds { result == are_same }

  var left = Walk.new(one, words, tables), right = Walk.new(other, words, tables)
  loop {
    invariant are_same == (left.remaining(words, tables) == right.remaining(words, tables))

    link = left.next_link(words, tables)
    if link != right.next_link(words, tables) { return false }
    if link is none { return true }
  }
}

pub proof fn still_describes(agreement: Agreement, census: Census, earlier: Known, later: Known) {
  require agreement.describes(census, earlier), later.extends(earlier)
  claim agreement.describes(census, later)
}
