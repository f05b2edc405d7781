# tagless

This package is a copying collector for a language that you're implementing in Stet. It keeps your program's objects in a simulated heap, with no headers and no tag bits. A vector of three numbers takes three words, and a number keeps all 64 bits.

You describe your language's types, functions and call sites, and enter and leave frames as your program runs. To collect, the package works out each frame's type arguments, and carries them along each reference to learn what lies there.

## Getting started
In your project, run `stet add DIR you/tagless`, where DIR is this folder. Then save this as src/main.stet, and run `stet run src/main.stet`.

```stet
import you/tagless { Definition, Memory, Type, null }

fn list(item: Type) -> Type { :reference(:named("Cell", [item])) }

fn main() {
  t: Type = :parameter("T")
  vec3: Type = :named("Vec3", [])
  definitions = [
    Definition { name: "Vec3", body: :record([("x", :number), ("y", :number), ("z", :number)]) },
    Definition { name: "Cell", parameters: ["T"], body: :record([("head", t), ("tail", list(t))]) },
  ]

  // The heap has 1,000 words. The program is `fn walk<T>(items: List<T>)`, called with Vec3.
  var memory = Memory.new(definitions, 1000)
  walk = memory.add_function("walk", ["T"], [("items", list(t))])
  frame = memory.enter(memory.add_call(none, walk, [vec3]), [null])

  // Make room first, and only then read addresses, since making room may collect.
  memory.make_room(7)
  garbage = memory.allocate([1, 2, 3])
  cell = memory.allocate([garbage, 5, 6, memory.locals(frame)[0]])  // x only looks like an address.
  memory.locals(frame)[0] = cell

  Console.print("{memory.collect()}")
  Console.print("x is still {memory.load(memory.locals(frame)[0], 0)}")
}
```
```text
Collection 1, from 1 frame
  Objects copied      1
  Bytes copied        32
  Bytes freed         24
  Header bytes saved  8 now, 16 in all
  Layouts remembered  7
x is still 1
```

For a larger example, `stet run demo/main.stet` in this folder runs a ray tracer in a heap of 64 words.

| Type | Its words |
|-|-|
| `:number` | One, with any bits |
| `:reference(T)` | One: the address of a T, or `null`, which is 0 |
| `:array(T)` | Two: the address of the items, and their count |
| `:closure` | Two: a code, and the address of what it captured, or `null` |
| `:repeat(n, T)` | n values of T, in place |
| `:record(fields)` | Its fields, in order |
| `:variant(cases)` | The case's position, counting from 0, and then room for the largest case |
| `:named(name, arguments)` | Those of the definition's body |
| `:parameter(name)` | Those of its argument |
| `:unknown` | It has no layout. It stands for a type that your compiler couldn't work out |

`size_of` and `offset_of` measure a type. `load`, `store` and `words_at` reach the heap, and `enter`, `leave` and `locals` reach the stack. `enter` returns the new frame's depth, which is 0 for the oldest. A call site, from `add_call(caller, callee, arguments)`, can be entered while its caller's frame is the newest, and its arguments may mention the caller's type parameters.

### What your program has to do
- **Keep addresses in locals.** They're the only roots, so put globals in the oldest frame. A collection gives every word a new address, and so does a `make_room` that fails with `Full`.
- **Store what the types say.** `allocate` takes bare words, and doesn't check their number. If two words are held as a vector, the next word becomes its third, and that's only reported if it's live too or past the end. A reference has to point at the start of a whole object, and not at a field or a part of an array.
- **Hold an array with its full count.** A collection cuts an array to the count that it's held with, so a growable list has to keep its capacity as the count.
- **Keep the heap well typed.** However an object of a word or more is reached from the stack, its types have to agree on which of its words are references other than null, and on the type and count that each of those leads to. The names of fields and cases don't count, but those of definitions do. Giving each object one type is enough, and every collection checks this.
- **Use a `Function`, a `Call` or a code only with the `Memory` that made it.** That isn't checked, and another `Memory` would scan the frame under the wrong types.

It panics if you read or write outside the heap or at an old address, use a call site that can't be entered, make a tail call with no frame, or enter or measure by a word that's no code.

### When a collection stops
`collect` and `make_room` fail with `UnresolvedRoot` if a local's type has an unknown part, with `WrongFrameSize` if a frame isn't the size of its locals, and with `BadWord` if a word can't be what its type says. Nothing has moved, and the collection isn't counted.

| Its `fault` | The word at its `place` |
|-|-|
| `dangling` | A reference to words that aren't all in the heap |
| `overlapping` | A reference to an object that overlaps another, or is also held at another size |
| `no_such_case` | A case number that its variant doesn't have, under any of the object's types |
| `no_such_code` | The code of a closure whose address isn't null, if it hasn't been given out, under any of the object's types |
| `conflicting` | Either of two references whose types disagree about one object, as after a wrong type argument |

If there are several bad words, any one may be reported. A wrong type goes unnoticed if the words fit it and no other type disagrees.

## Closures
A closure's type doesn't say what it captured, so its first word does. That word is a *code*, which stands for a function with its type arguments for as long as the memory lasts.

```stet
import you/tagless { Memory, Type, null }

fn main() {
  t: Type = :parameter("T")
  var memory = Memory.new([], 1000)

  // The program is `fn constant<T>(value: T) -> fn() -> T { () => value }`. Its closure's function
  // is `body`, which captures a T, and has a local that refers to it.
  entry = memory.add_function("main", [], [("texture", :closure)])
  constant = memory.add_function("constant", ["T"], [])
  body = memory.add_function("body", ["T"], [("captured", :reference(t))], captured: t)
  site = memory.add_call(constant, body, [t])
  frame = memory.enter(memory.add_call(none, entry, []), [0, null])

  // Here T is a reference to a color. Once `constant` has returned, only the code says so.
  memory.enter(memory.add_call(entry, constant, [:reference(:repeat(3, :number))]), [])
  memory.make_room(4)
  texture = [memory.code_for(site), memory.allocate([memory.allocate([70, 80, 90])])]
  memory.leave()
  memory.locals(frame).copy_from(texture)
  memory.collect()

  // To call the closure, enter a frame by its code.
  (code, captured) = (memory.locals(frame)[0], memory.locals(frame)[1])
  call = memory.enter_code(code, [captured])
  memory.collect()
  color = memory.load(memory.locals(call)[0], 0)
  Console.print("code {code} still has {memory.words_at(color, 3)}")
}
```
```text
code 1 still has [70, 80, 90]
```

- A function captures a record of no fields, unless `add_function` is given another type.
- `code_for` takes a call site that could be entered now, and never collects. It fails with `UnresolvedCode` if an argument or the captured type has an unknown part. Codes count from 1, and a function has one for each list of type arguments. Here too, the names of fields and cases don't count.
- `function_of` says which function a word is a code for, if any, and `captured_size` measures what a code captures.
- `enter_code` works on top of any frame or none, and the new frame's call sites pass the code's arguments on.
- A collection skips a closure whose address is null, whatever its code. Any other address is a reference to one value of the type that the code captures, and the code itself is a number.

## Tail calls
Call `tail_call` in place of `enter`, and don't `leave` first. The callee's frame takes the place of the newest, whose locals stop being roots.

```stet
import you/tagless { Memory, Type, null }

fn main() {
  t: Type = :parameter("T")
  var memory = Memory.new([], 6)

  // The program is `fn bounce<T>(ray: &T) { …; bounce(next) }`, called with a vector.
  bounce = memory.add_function("bounce", ["T"], [("ray", :reference(t))])
  again = memory.add_call(bounce, bounce, [t])
  frame = memory.enter(memory.add_call(none, bounce, [:repeat(3, :number)]), [null])

  for n in u64(1)..=1000 {
    memory.make_room(3)
    memory.tail_call(again, [memory.allocate([n, n, n])])
  }

  ray = memory.words_at(memory.locals(frame)[0], 3)
  Console.print("{memory.frame_count()} frame holds {ray}")
}
```
```text
1 frame holds [1000, 1000, 1000]
```

- The callee gets the type arguments that `enter` would give it, and its frame may be of any size. Its depth is returned, and one `leave` goes back to the frame that was below the old one.
- A tail call never fails or collects. If its frame is unresolved or the wrong size, the next collection reports that.
- To end with a call of a closure, `leave` and then `enter_code`.

## What's proved
These rules hold once a call has returned or failed. They trust your descriptions, so a number that you describe as a reference is treated as one.

- **A collection that succeeds keeps just what can be reached from the frames,** including through closures. Each object is copied once, at exactly its type's size, and every reference to it gets its one new address. No other word changes, so a number is never followed or changed.
- **It only succeeds if the heap is well typed,** and every frame is resolved and of the right size. Whatever could be reached reads the same afterward, at every type that it was held by, and no word keeps an address that was in use just before.
- **A collection that stops leaves the heap and the stack as they were.** A `conflicting` fault means that the heap isn't well typed. A frame that `collect` calls unresolved is so, a bad word is at the place that it names, and a code that has been given out is never reported as no code.
- **Nothing that's remembered changes a type or a size.** Those that a collection uses, and those from `size_of` and `captured_size`, are the ones that the descriptions give. A description never changes.
- **The report's counts are right,** including its totals since the memory was made.
- **A code stands for the callee, with the type arguments that `enter` would give it,** and keeps that meaning. It's the next one unless they already have one. `code_for` fails exactly when there's an unknown part, and then uses up no code. Nothing else gives one out.
- **A tail call only replaces the newest frame,** with one that has the callee, the type arguments that `enter` would give it and the locals that were given. `can_enter`, codes and collections then go by the callee.
- **Nothing else changes behind your back.** `allocate` adds exactly its words, and fails only if they don't fit. `store` changes one word. Entering or leaving a frame changes neither the heap nor another frame, and describing, measuring or asking for a code changes no word.
- **The heap never outgrows its capacity.** `make_room` collects exactly when there's too little room, and only fails with `Full` if a collection left too little. If it succeeds, the room is there.

The claims are in tagless.stet. Their main words are defined in src/term.stet, shape.stet, extent.stet, census.stet and well_typed.stet, which are best read in that order.

## What's only tested
- **It isn't proved that a good heap is collected at all.** A collection might panic, never end or stop when it shouldn't. So random generic programs have to be collected word for word as a plain collector does it, which shares no code with the package or its proofs.
- Random heaps that hold objects at several types are collected in two orders. Each has to stop at a bad word that a slow audit finds, or else have none.
- Tests cover the rest of a failure's details, such as which one comes first, which fault and place a bad word is given, and that a bad case or code is reported.
- They check that bad descriptions are refused and good ones are kept as given, that `offset_of` is right, that measuring only fails when it should, and that a tail call returns whatever the frames hold.
- The panics above, reading an empty array at `null`, the report's bytes and text, and all that's said of speed and memory are only tested or measured.

To check all of this, run `stet prove --thorough` and then `stet test --thorough --scripts`.

## Costs and limits
A collection marks the live words in a bitmap, and then copies them in order. For 2 million objects, test/large.stet measures about 0.1 s if they're in a list, 0.2 s if they're shuffled, and 0.7 s if each is held at two types. Every collection reads every frame, so give a deep stack a large capacity.

None of the following memory is in the capacity or the report.
- While a collection lasts, its bitmap takes 8% of the heap's size, and checking the types takes about 14%. An object takes about 50 bytes more for each type after its first, and another 350 if it has several types and over 16 words.
- Layouts and codes are never forgotten. A narrow type's layout takes about 300 bytes, and that grows with its fields. Each type that it holds in place has one too, so a small type with deeply nested generic cases may need very many.
- The first `offset_of` in a record or a variant lists its members. Later ones take no longer for there being more of them.
- A frame's type arguments are remembered, so asking for a code or making a tail call doesn't cost the stack's depth each time. They're forgotten when they outgrow the call sites, the types and the stack. So a loop takes no more memory as it goes on, unless it keeps making new types. One with a single local that wraps its type argument in each turn keeps about 800 bytes for each.

An object is compared once for each of its other types, however many references have that type. That reads it, at about 30 ns a word, but a large one can often be spared:

**An object of over 16 words is only read again for another type if that type's layout differs from each that it has been read at, in a part that the object uses, or if comparing those would take more steps than it has words.**

An object doesn't use the target of a type of reference that's null wherever the object has one, or the contents of a case that none of its values of that variant is in. So a generic function can hold a large table at a new type in every frame, if the table is much larger than its type and only those parts change. Types that each cut an object into different fields do each read it.
