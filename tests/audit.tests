// Lists every bad word in a memory, by visiting each object at every type that it's held at. Like
// the plain collector, it writes out every type in full and calls none of the package's code.
import tagless { BadWord, Definition, Fault, Place, Type }
import ./plain { Snapshot, size_of, unfold }

// What a reference says is at its other end.
data View { address: u64, item: Type, count: u64 }

data Reference { place: Place, view: View }
data Visit { view: View, size: u64, references: List<Reference> }

type Audit {
  definitions: List<Definition>,
  captures: List<Type>,
  memory: Snapshot,
  bad_words: List<BadWord> = [],
}

pub fn bad_words(
  definitions: [Definition],
  captures: [Type],
  memory: Snapshot,
  frame_types: [Type],
) -> List<BadWord> {
  var audit = Audit { definitions, captures, memory }
  var found = List<Reference>()
  var visits = List<Visit>()
  for depth, locals in frame_types { found += audit.references(locals, :stack(depth, 0)) }

  var done = 0
  while done < found.size {
    Reference { place, view } = copy found[done]
    done += 1
    size = audit.size_in_heap(view) else {
      audit.report(place, :dangling)
      continue
    }

    if size == 0 or visits.any(visit => visit.view == view) { continue }
    references = audit.references(:repeat(Size(view.count), view.item), :heap(view.address))
    found += references
    visits.push(Visit { view, size, references })
  }

  for one in visits {
    for fault in visits.filter_map(other => fault_between(one, other)) {
      for reference in found.filter(it => it.view == one.view) {
        audit.report(reference.place, fault)
      }
    }
  }

  audit.bad_words
}

fn fault_between(one: Visit, other: Visit) -> Fault? {
  (start, other_start) = (one.view.address, other.view.address)
  if start + one.size <= other_start or other_start + other.size <= start { return none }
  if start != other_start or one.size != other.size { return :overlapping }
  if one.references == other.references { none } else { :conflicting }
}

fn Audit.size_in_heap(self, view: View) -> u64? {
  size = try view.count.checked_mul(u64(size_of(@definitions, view.item)))
  end = try view.address.checked_add(size)
  if @memory.base <= view.address and end <= @memory.base + u64(@memory.heap.size) {
    size
  } else {
    none
  }
}

// The references other than null in the value at a place.
fn Audit.references(edit self, of: Type, place: Place) -> List<Reference> {
  if not @can_refer(of) { return [] }

  match of {
    :reference(item) | :array(item) => {
      address = @word(place)
      count = if of is :array(_) { @word(after(place, 1)) } else { 1 }
      if address == 0 { return [] }
      [Reference { place, view: View { address, item: without_member_names(item), count } }]
    }
    :closure => {
      if @word(after(place, 1)) == 0 { return [] }
      code = @word(place)
      if 1 <= code <= u64(@captures.size) {
        return @references(:reference(@captures[Int(code) - 1]), after(place, 1))
      }

      @report(place, :no_such_code)
      []
    }
    :repeat(count, item) => @references_in_row(List.filled(count, item), place)
    :record(fields) => @references_in_row(fields.map(field => field.1), place)
    :variant(cases) => {
      case = @word(place)
      if case < u64(cases.size) { return @references(cases[Int(case)].1, after(place, 1)) }
      @report(place, :no_such_case)
      []
    }
    :named(name, arguments) => @references(unfold(@definitions, name, arguments), place)
    :number | :parameter(_) | :unknown => panic("it can refer")
  }
}

fn Audit.references_in_row(edit self, types: [Type], place: Place) -> List<Reference> {
  var found = List<Reference>(), offset = 0
  for held in types {
    found += @references(held, after(place, offset))
    offset += size_of(@definitions, held)
  }

  found
}

fn Audit.can_refer(self, of: Type) -> Bool {
  match of {
    :number => false
    :reference(_) | :array(_) | :closure => true
    :repeat(count, item) => count > 0 and @can_refer(item)
    :record(members) | :variant(members) => members.any(member => @can_refer(member.1))
    :named(name, arguments) => @can_refer(unfold(@definitions, name, arguments))
    :parameter(_) | :unknown => panic("it's resolved")
  }
}

fn Audit.report(edit self, place: Place, fault: Fault) {
  @bad_words.push(BadWord { place, word: @word(place), fault })
}

fn Audit.word(self, place: Place) -> u64 {
  match place {
    :stack(depth, offset) => @memory.frames[depth][offset]
    :heap(address) => @memory.heap[Int(address - @memory.base)]
  }
}

fn after(place: Place, words: Int) -> Place {
  match place {
    :stack(depth, offset) => :stack(depth, offset + words)
    :heap(address) => :heap(address + u64(words))
  }
}

pub fn without_member_names(of: Type) -> Type {
  match of {
    :number | :closure | :parameter(_) | :unknown => of
    :reference(target) => :reference(without_member_names(target))
    :array(item) => :array(without_member_names(item))
    :repeat(count, item) => :repeat(count, without_member_names(item))
    :record(fields) => :record(fields.map(field => ("", without_member_names(field.1))))
    :variant(cases) => :variant(cases.map(case => ("", without_member_names(case.1))))
    :named(name, arguments) => :named(name, arguments.map(without_member_names))
  }
}
