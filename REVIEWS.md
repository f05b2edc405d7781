# Reviews

## 2027-01-08, of 71e045e
No wrong word, lost object or undocumented panic was found. There are two bugs of cost, where README.md promises more than the package does. Both need an unusual program.

### What was tried
All of it ran in built programs that import the package.
- About 9,900 random programs, against a new model that shares no code with the package or its tests. They mixed calls, tail calls, codes, offsets and unknown arguments, and held small and large objects at several types, some of which disagreed. Some 80,000 collections matched word for word, and the rest stopped for a fault that the model found too, with nothing moved.
- README.md's three examples, the demo, the ticket's cases 1 to 4, 6 and 7, and loops of up to 30 million tail calls in 60 words.
- Types of no words and of 2^56, a variant of no cases and one of 1,000, array counts that overflow, and each gap that README.md or NOTES.md names.

### Bugs
**1. A shared table whose types differ only in the target of nulls can take over a minute to collect.** `walk<T>` has one local, an array of `record(thunk: closure, cache: reference(T))`, and calls itself with `reference(T)`, starting from `number`. `body<T>` captures a T. Allocate one table of n entries, all zeros, and enter n frames that each hold it. In frame k, set entry k's `thunk` to the code of `body<T>` and a new object `[0]`. Every `cache` stays null. Then collect once.
- **Right:** well under a second. README.md says that "a generic function can hold a large table at a new type in every frame, where the types only differ in … the targets of nulls". If `body` captures a number instead, the same 120,000 words at n = 30,000 take 30 ms.
- **Seen:** 2.3 s at n = 5,000, 9.9 s at 10,000 and 77 s at 30,000. The counts of objects and words were right.

**2. A loop of tail calls that makes no new type can take hundreds of megabytes.** With a capacity of 60, describe 3,000 functions that have no type parameters and one local, a reference to three numbers. Give each one call site with no caller, as for a call through a table. Enter one. In each turn, make room for 3 words, allocate them, and make a tail call by a random site.
- **Right:** memory stays level. README.md says that "a loop takes no more memory as it goes on, unless it keeps making new types", and only 4 layouts are ever remembered. With `leave` and `enter` in place of `tail_call`, 30 million turns take at most 13 MB, and 0.7 s.
- **Seen:** a peak of 48 MB after 1 million turns, 297 MB after 10 million, and 461 MB after 30 million, which took 13 s. With 300 functions, 10 million turns stay within 13 MB.

### For the owner to decide
README.md or NOTES.md names each of these. The first three damage data without warning.
- **Should a `Call` from another `Memory` be refused?** A frame that was entered by one, with the number 1 as its local, was scanned as this memory's function, and the number became 4.
- **Should there be a way to check an object's size against its type?** `allocate([1, 2])` held as a vector, with a dead `[99]` after it, is collected as `[1, 2, 99]`.
- **Should an array be able to have spare room?** `[10, 20, 30, 40]` held with a count of 2 is cut to `[10, 20]`, so a growable list has to keep its capacity as the count.
- **Should types that nothing uses any more be forgotten?** A million tail calls that each wrap T in a reference keep 484 MB, with one frame and an empty heap.
- **Is it acceptable that each way of cutting an object into fields reads it again?** One object of 10,000 references, held in 10,000 such ways, takes 5 s to collect.

## 2027-01-08, of 69dd18b
A second review of the same code, which looked where the first didn't. Again no wrong word, lost object or undocumented panic was found. There are two more bugs of cost. The first review's bugs and questions still stand, and weren't tried again.

### What was tried
All of it ran in a separate project that took the package by `stet add`. That project's development build, test and release all worked.
- About 770,000 heaps with an object of 1 to 329 words, at every position in a block of the bitmap, and a second reference whose start and size were each exact or off by one. Just the overlapping ones were refused.
- A perfect tree, whose type doubles at each of 24 levels, with numbers that look like addresses. Its 50 million words read the same after 90 collections, which took its addresses past 2^32.
- Passing a memory's own words back to it, which the compiler refuses without `copy`, and collecting a `Memory` and its copy apart. Catching and printing failures from outside the package.
- Types written out 100,000 levels deep in four ways, which work. Records overflow the stack between 200,000 and 400,000, as NOTES.md says.
- The time and memory of `size_of`, `offset_of` and `collect`, as types get wider and stacks deeper.

### Bugs
**1. Each `offset_of` costs as much as the whole definition, however often it has been asked.** Define `Expr` as a variant of 200 cases, `op_0` to `op_199`, each `record(left: reference(Expr), right: reference(Expr), line: number)`. Call `offset_of(:named("Expr", []), ["op_0", "right"])` a million times, as an interpreter would that asks at each read of a field.
- **Right:** a second or so. SPEC.md says that "resolved layouts are remembered for speed", and README.md gives `size_of` and `offset_of` together, with no warning. A million calls of `size_of` on the same type take 42 ms.
- **Seen:** 52 s, or 3.2 s with 10 cases. Asking just once for each field of one defined record takes 7 s at 10,000 fields, and 61 s at 30,000. The offsets were right.

**2. A shared table whose types differ only in an unused case can take over a minute to collect.** This needs an unusual program, but unlike the first review's bug 1, it has no closures. `walk<T>` has one local, a reference to `variant(table: repeat(n, reference(number)), value: T)`, and calls itself with `record(a: T, b: number)`, starting from `number`. Allocate `[7]`, and one object in the case `table` whose n references all lead to that. Enter n frames that each hold the object, and collect once.
- **Right:** well under a second. README.md says that "a generic function can hold a large table at a new type in every frame, where the types only differ in … the targets of nulls and unused cases". The variant has the same size and references in every frame. If `walk` calls itself with `reference(T)` instead, n = 50,000 takes 0.12 s.
- **Seen:** 0.6 s at n = 5,000, 2.5 s at 10,000 and 72 s at 50,000. The counts of objects and words were right.

### For the owner to decide
None of these gives a wrong answer.
- **Should README.md say that a layout's memory grows with its fields?** It gives about 300 bytes for a layout, and 800 for each turn of a loop that wraps its type argument. That fits a function with one local. With a collection in each turn, 100,000 turns take 66 MB with one local, 140 MB with 10 and 491 MB with 50.
- **Is it acceptable that a small type can need millions of layouts?** Let `D0<T>` be `reference(T)`, and each `Dk<T>` a variant of `D(k-1)<reference(T)>` and `D(k-1)<array(T)>`. `D20<number>` has 21 words, but its `size_of` takes 4.4 s and keeps 1.4 GB, and each level doubles that.
- **Should README.md say that a deep stack needs a large capacity?** Every collection reads every frame, and frames take none of the capacity. Recursing a million deep, with 3 words of garbage in each call, takes 20 s at a capacity of 1,000, and 0.3 s at 100,000.

## Since then
The four bugs above are mended. The owner settled all eight questions with no change to the program, and README.md says what holds.
