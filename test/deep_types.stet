// A generic function that calls itself can nest its type once more in each frame. However it does
// that, and however it holds the value, a frame of a few words has to take about the same time.
import tagless { Type }
import ./support/nesting { Holder, time_limit, time_to_collect }
import ./support/timing { is_quick }

const t: Type = :parameter("T")

// These keep a value within two words, so it can be held in any way.
fn small_nestings() -> List<(Str, Type)> {
  [
    ("a reference", :reference(t)),
    ("an array", :array(t)),
    ("a repeat of none", :repeat(0, t)),
    ("a repeat of one", :repeat(1, t)),
    ("a record of one field", :record([("only", t)])),
    ("a record with an empty field", :record([("empty", :record([])), ("full", t)])),
    ("an alias", :named("Same", [t])),
  ]
}

// These make it grow, so only an empty array of it stays small.
fn growing_nestings() -> List<(Str, Type)> {
  [
    ("a repeat of two", :repeat(2, t)),
    ("a pair", :record([("first", t), ("second", t)])),
    ("a variant", :variant([("left", t), ("right", t)])),
  ]
}

fn main() -> u8 {
  limit = time_limit()
  var results = List<Bool>()
  for (name, nesting) in small_nestings() {
    for holder in Holder.all {
      held = "nesting in {name}, held as {holder.name},"
      results.push(is_quick(held, limit, () => time_to_collect(nesting, holder)))
    }
  }

  for (name, nesting) in growing_nestings() {
    results.push(is_quick("nesting in {name}", limit, () => time_to_collect(nesting, :empty_array)))
  }

  if results.has(false) { 1 } else { 0 }
}
