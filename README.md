# tagless

A copying collector for a simulated heap whose objects have no headers and whose words have no tag bits. A vector of three numbers takes three words, and a number keeps all 64 bits.

You describe your language's types, functions and call sites. A frame holds only its bare locals, and the call site or closure's code that it was entered by. To collect, the package works out each frame's type arguments from the frame below it, and carries them along each reference to learn what lies there. A tail call's frame outlasts its caller's, so it holds its function and type arguments instead.

## Using it
Add it with `stet add DIR you/tagless`, where DIR is this folder.

```stet
import you/tagless { Definition, Memory, Type, null }

fn list(item: Type) -> Type { :reference(:named("Cell", [item])) }

fn main() {
  t: Type = :parameter("T")
  vec3: Type = :named("Vec3", [])
  definitions = [
    Definition { name: "Vec3", body: :record([("x", :number), ("y", :number), ("z", :number)]) },
    Definition { name: "Cell", parameters: ["T"], body: :record([("head", t), ("tail", list(t))]) },
  ]

  // The heap has 1,000 words. The program is `fn walk<T>(items: List<T>)`, called with Vec3.
  var memory = Memory.new(definitions, 1000)
  walk = memory.add_function("walk", ["T"], [("items", list(t))])
  frame = memory.enter(memory.add_call(none, walk, [vec3]), [null])

  // Make room first, and only then read addresses, since making room may collect.
  memory.make_room(7)
  garbage = memory.allocate([1, 2, 3])
  cell = memory.allocate([garbage, 5, 6, memory.locals(frame)[0]])  // x only looks like an address.
  memory.locals(frame)[0] = cell

  Console.print("{memory.collect()}")
  Console.print("x is still {memory.load(memory.locals(frame)[0], 0)}")
}
```
```text
Collection 1, from 1 frame
  Objects copied      1
  Bytes copied        32
  Bytes freed         24
  Header bytes saved  8 now, 16 in all
  Layouts remembered  7
x is still 1
```

demo/main.stet is a ray tracer that runs in a heap of 64 words, and holds its shapes as closures. Build it with `stet build demo/main.stet -o tmp/demo`.

| Type | Its words |
|-|-|
| `:number` | One, with any bits |
| `:reference(T)` | One: the address of a T, or `null`, which is 0 |
| `:array(T)` | Two: the address of the items, and their count |
| `:closure` | Two: a code, and the address of what it captured, or `null` |
| `:repeat(n, T)` | n values of T, in place |
| `:record(fields)` | Its fields, in order |
| `:variant(cases)` | The case's position, counting from 0, and then room for the largest case |
| `:named(name, arguments)` | Those of the definition's body |
| `:parameter(name)` | Those of its argument |
| `:unknown` | It has no layout. It stands for a type that your compiler couldn't work out |

`size_of` and `offset_of` measure a type. `load`, `store` and `words_at` reach the heap, and `enter`, `tail_call`, `leave` and `locals` the stack. For a call inside a generic function, `add_call(caller, callee, arguments)` takes arguments that mention the caller's parameters.

### Closures
A closure's type doesn't say what it captured, so its first word does. That's a *code*, which stands for a function with its type arguments for as long as the memory lasts. Here a closure outlives the generic call that made it:

```stet
import you/tagless { Memory, Type, null }

fn main() {
  t: Type = :parameter("T")
  var memory = Memory.new([], 1000)

  // The program is `fn constant<T>(value: T) -> fn() -> T { () => value }`. Its closure's function
  // is `body`, which captures a T, and has a local that refers to it.
  entry = memory.add_function("main", [], [("texture", :closure)])
  constant = memory.add_function("constant", ["T"], [])
  body = memory.add_function("body", ["T"], [("captured", :reference(t))], captured: t)
  site = memory.add_call(constant, body, [t])
  frame = memory.enter(memory.add_call(none, entry, []), [0, null])

  // Here T is a reference to a color. Once `constant` has returned, only the code says so.
  memory.enter(memory.add_call(entry, constant, [:reference(:repeat(3, :number))]), [])
  memory.make_room(4)
  texture = [memory.code_for(site), memory.allocate([memory.allocate([70, 80, 90])])]
  memory.leave()
  memory.locals(frame).copy_from(texture)
  memory.collect()

  // To call the closure, enter a frame by its code.
  (code, captured) = (memory.locals(frame)[0], memory.locals(frame)[1])
  call = memory.enter_code(code, [captured])
  memory.collect()
  color = memory.load(memory.locals(call)[0], 0)
  Console.print("code {code} still has {memory.words_at(color, 3)}")
}
```
```text
code 1 still has [70, 80, 90]
```

- `add_function` takes the type that a function captures, which is otherwise a record of no fields. Allocate what's captured as you would any object.
- `code_for(call)` takes a call site that could be entered now. Codes count from 1, and the same function with the same arguments always gets the same one. The names of fields and cases don't count, but those of definitions do. It never collects, and fails with `UnresolvedCode` if an argument or the captured type has an unknown part.
- `function_of(word)` says which function a word is a code for, if any, and `captured_size(code)` measures what it captures.
- `enter_code(code, locals)` works on top of any frame or none. The new frame's call sites pass the code's arguments on.
- A collection skips a closure whose address is null, whatever its code. Any other address is a reference to one value of the type that the code captures, and the code is a number.

### Tail calls
To make a tail call, call `tail_call(call, locals)` in place of `enter`, and don't `leave` first. The callee's frame takes the place of the newest, whose locals stop being roots. So this loop needs one frame, and room for two vectors:

```stet
import you/tagless { Memory, Type, null }

fn main() {
  t: Type = :parameter("T")
  var memory = Memory.new([], 6)

  // The program is `fn bounce<T>(ray: &T) { …; bounce(next) }`, called with a vector.
  bounce = memory.add_function("bounce", ["T"], [("ray", :reference(t))])
  again = memory.add_call(bounce, bounce, [t])
  frame = memory.enter(memory.add_call(none, bounce, [:repeat(3, :number)]), [null])

  for n in u64(1)..=1000 {
    memory.make_room(3)
    memory.tail_call(again, [memory.allocate([n, n, n])])
  }

  ray = memory.words_at(memory.locals(frame)[0], 3)
  Console.print("{memory.frame_count()} frame holds {ray}")
}
```
```text
1 frame holds [1000, 1000, 1000]
```

- Any call site that could be entered now will do, and the callee gets the type arguments that `enter` would give it. Its frame may be of any size, and its depth is returned.
- From then on it's the callee's call sites that can be entered. One `leave` goes back to the frame that was below the old one.
- It never fails or collects. A frame that's unresolved or the wrong size is reported by the next collection.
- To end with a call of a closure, `leave` and then `enter_code`, since a code needs no frame below it.

### What your program has to do
- **Keep addresses in locals.** They're the only roots, so put globals in the oldest frame. A collection gives every word a new address. Reading or writing at an old one panics, and a collection that has to follow one fails.
- **Store what the types say.** `allocate` takes bare words, so giving it the right number is your job. If two words are held as a vector, the next word becomes its third, and that's only reported if it's live too or past the end. A reference has to point at the start of a whole object, so there are no references to fields or to parts of arrays.
- **Keep the heap well typed.** However an object is reached from the stack, its types have to agree on which of its words are references other than null, and on the type and count that each of those leads to. The names of fields and cases don't count, but those of definitions do. Giving each object one type is enough. Every collection checks this, for each live object of a word or more.
- **Use a `Function`, a `Call` or a code only with the `Memory` that made it.** That isn't checked. Another `Memory` takes it for its own with the same number, and scans the frame under that one's types.

### When a collection stops
Nothing has moved, and the collection isn't counted. `collect` and `make_room` fail with `UnresolvedRoot` if a local's type has an unknown part, with `WrongFrameSize` if a frame isn't the size of its locals, and with `BadWord` if a word can't be what its type says.

| Its `fault` | The word at its `place` |
|-|-|
| `dangling` | A reference to words that aren't all in the heap |
| `overlapping` | A reference to an object that overlaps another, or is also held at another size |
| `no_such_case` | A case number that its variant doesn't have, under any of the object's types |
| `no_such_code` | The code of a closure whose address isn't null, if it hasn't been given out, under any of the object's types |
| `conflicting` | Either of two references whose types disagree about one object, as after a wrong type argument |

If there are several bad words, any one may be reported. So a number that's also held as a reference may show as `dangling`. A wrong type goes unnoticed if the words fit it and no other type disagrees, since nothing else says what an object is.

## How it works
A first pass only reads. It marks the live words and the references in a bitmap, and a second pass copies them in order to the other space. An object's new address comes from counting the live words before it, so no object needs room for a forwarding address. The bitmap takes 8% of the heap's size while a collection lasts, which the report doesn't subtract from the saving.

The first pass also notes the type that each object is first reached by. When another type reaches it, the object's references under the two are compared.

Layouts are worked out when they're first met, and then remembered. They're never forgotten, and are outside the capacity. A narrow type's takes about 300 bytes, and that grows with its fields. Each type that it holds in place has one too, so a small type with deeply nested generic cases may need very many. Codes are kept in the same way. The first `offset_of` that goes into a record or a variant lists its members by name, and from then on an ask takes no longer for there being more of them.

Every collection reads every frame, so give a deep stack a large capacity. Asking for a code works out the type arguments of the frames that it hasn't seen yet, and so does a tail call, which also works out its callee's. Those are remembered too, but are forgotten whenever they outgrow the call sites, the types and the stack. So a loop takes no more memory as it goes on, unless it keeps making new types. One with a single local that wraps its type argument again in each turn keeps about 800 bytes for each.

### What checking the types costs
These are medians of 11 runs of test/large.stet, on a noisy machine.

| Heap | Without the check | With it |
|-|-:|-:|
| A list of 2 million vectors | 70 ms | 85 ms |
| 2 million boxed vectors, shuffled | 95 ms | 135 ms |
| 2 million shared objects, with two types mixed, shuffled | 225 ms | 360 ms |
| 2 million references to one large array | 65 ms | 75 ms |
| A table of 100,000 words, held 100,000 times at each of two types | 7 ms | 14 ms |
| 2 million cells, each held at two types | 140 ms | 650 ms |

While a collection lasts, the check takes a little over a byte for each word in use, or about 14% of the heap's size. An object takes about 50 bytes more for each type after its first, and another 350 if it has several types and over 16 words. None of that is in the capacity or the report. Telling which types are the same also accounts for 90 of a remembered layout's bytes, and adds about 30% to the time to work one out.

An object is compared once for each of its other types, however many references have that type. That reads it, at about 30 ns a word, but a large one can often be spared:

**An object of over 16 words is only read again for another type if that type's layout differs from each that it has been read at, in a part that the object uses, or if comparing those would take more steps than it has words.**

An object doesn't use the target of a type of reference that's null wherever the object has one, or the contents of a case that none of its values of that variant is in. So a generic function can hold a large table at a new type in every frame, if the table is much larger than its type and only those parts change. Types that each cut an object into different fields do each read it.

## What's proved
These rules say what's true once a call has returned or failed. They trust your descriptions, so a number that you describe as a reference is treated as one. That a good heap is collected at all is only tested.

**When a collection succeeds,** by `collect` or by `make_room`:
- The new heap has the objects that can be reached from any frame, including through closures, and nothing else. Each is there once, at exactly its type's size, and every reference to it has its one new address.
- No other word changes, in an object or on the stack. So a number is never followed or changed.
- The heap was well typed. Whatever could be reached can still be reached, with the same numbers in it, at every type that it was held by.
- No word in the heap has an address that was in use just before.
- Every frame's type was resolved, and the frame was that type's size. So an unresolved root always stops a collection.
- Remembered layouts change none of this: every type and size is the one that the descriptions give. So is a size that `size_of` returns.

**When a collection stops,** with `UnresolvedRoot`, `WrongFrameSize` or `BadWord`:
- The heap and the stack are exactly as they were.
- If the fault is `conflicting`, the heap isn't well typed.
- If `collect` fails with `UnresolvedRoot`, the type of the frame that it names has an unknown part.
- If `collect` fails with `BadWord`, that word is at the place that it names. If the fault is `no_such_code`, the word isn't a code.

**Codes:**
- `code_for` returns a code for the callee, with the type arguments that `enter` would give it now. It's the next one, counting from 1, unless that function and those arguments already have one.
- It fails exactly when an argument or the captured type has an unknown part, and then uses up no code. It never collects or changes a word.
- Nothing else gives out a code, and nothing changes what one stands for. `function_of` returns its function, and a size that `captured_size` returns is that of the function's captured type with those arguments.

**Tail calls:**
- `tail_call` leaves the stack with as many frames as it had, and returns the newest one's depth. That frame has just the locals that were given.
- The frame is the callee's, with the type arguments that `enter` would have given it. Collections and codes go by those.
- While that frame is the newest, `can_enter` is true of the callee's call sites and those with no caller, and of no others.
- A tail call never collects or gives out a code, and changes no word in the heap or in an older frame.

**The report that `collect` or `make_room` returns:**
- It counts the frames, the objects that were copied and the layouts that are remembered. The words copied are those now in use, and the words freed are the rest of those that were.
- Its totals count each collection that succeeded, and each allocation of a word or more that succeeded, since the memory was made.

**The rest:**
- `allocate` adds exactly the words that it's given, leaves the others alone, and fails only if they don't fit. `store` changes one word. Neither touches the stack.
- `enter` and `enter_code` add a frame with the locals that they're given, and `leave` drops the newest. None of them changes another frame or the heap, and describing or measuring a type changes no word at all.
- A definition, function or call never changes once it has been described.
- The heap never outgrows its capacity.
- `make_room` collects exactly when there's too little room, and if it succeeds, the room is there. It only fails with `Full` if there's still too little after a collection that succeeded. So after its `Full`, addresses have changed.

The claims are in tagless.stet. To see what their words mean, read these files in src/, in order: term.stet (a type), shape.stet (the table of types above), extent.stet (new addresses), census.stet (what's reachable, and its copy) and well_typed.stet. A frame's type is defined in stack.stet and program.stet, and a code's meaning in codes.stet.

## What's only tested
- **That a good heap is collected.** Nothing proves that a collection ends, doesn't panic, or only fails with `BadWord` or `WrongFrameSize` when it should. Random generic programs with closures, whose numbers mostly look like addresses, have to be collected word for word as a plain collector does it, and that one remembers nothing. It also checks the proofs' idea of a layout, since it shares no code with them.
- **That the order of an object's references doesn't decide whether a collection succeeds.** Random heaps that hold objects at several types are collected in two orders. Each has to stop at a bad word that a slow audit finds, or else have none.
- **The failures' details:** which failure comes first, which `Fault` a bad word has, that a conflict's place is one of the references that disagree, that a case or a code which doesn't exist is reported, and the names and sizes in a failure.
- **Describing a program:** that bad descriptions are refused, and that good ones are kept as they were given.
- That `size_of` and `captured_size` only fail when they should.
- That `offset_of` is right whatever has been asked before, and is as quick in a wide type as in a narrow one.
- That an empty array can be read at `null`.
- That a stack whose type nests deeper in each frame is collected quickly, as is a large object with many references, or with many types that only differ in parts that it doesn't use, that asking for a code in each of its frames is quick, and that a long chain of definitions is accepted.
- That a tail call returns whatever the frames hold, that a long loop of them is quick even on a deep stack, and that one that makes no new type takes no more memory as it goes on.
- Turning the report's counts into bytes and text.

Reading or writing outside the heap, entering a call or asking for its code from the wrong frame, making a tail call from the wrong frame or none, and entering or measuring by a word that's no code, are checked at run time, and panic.
