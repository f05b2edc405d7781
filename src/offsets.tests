import ./description { Type }
import ./samples { cell, id_of, list, option, pair, sample_tables, vec3 }

fn offset(written: Type, path: [Str]) -> Int {
  var tables = sample_tables(), offsets = Offsets.new()
  id = id_of(edit tables, written)
  offsets.find(id, path, edit tables)
}

test "a path of names leads to a member" {
  expect offset(vec3(), []) == 0 and offset(vec3(), ["z"]) == 2
  expect offset(pair(vec3(), option(cell(vec3()))), ["second", "some", "tail"]) == 7
  expect offset(vec3(), ["w"]) fails :no_member("w")
  expect offset(list(vec3()), ["head"]) fails :no_member("head")
}
