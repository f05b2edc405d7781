// Describes programs whose definitions hold each other in one long chain. This is a script, since a
// test has a deeper stack than a built program does.
import tagless { Definition, Memory }

const length = 100_000

fn main() {
  chain = List.filled_by(length, index => {
    Definition { name: "D{index}", body: :record([("next", :named("D{index + 1}", []))]) }
  })

  var memory = Memory.new(chain + [Definition { name: "D{length}", body: :number }], 0)
  if memory.size_of(:named("D0", [])) != 1 { panic("the chain has the wrong size") }
}
