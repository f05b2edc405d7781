# Reviews

## 2027-01-08, of 71e045e
No wrong word, lost object or undocumented panic was found. There are two bugs of cost, where README.md promises more than the package does. Both need an unusual program.

### What was tried
All of it ran in built programs that import the package.
- About 9,900 random programs, against a new model that shares no code with the package or its tests. They mixed calls, tail calls, codes, offsets and unknown arguments, and held small and large objects at several types, some of which disagreed. Some 80,000 collections matched word for word, and the rest stopped for a fault that the model found too, with nothing moved.
- README.md's three examples, the demo, the ticket's cases 1 to 4, 6 and 7, and loops of up to 30 million tail calls in 60 words.
- Types of no words and of 2^56, a variant of no cases and one of 1,000, array counts that overflow, and each gap that README.md or NOTES.md names.

### Bugs
**1. A shared table whose types differ only in the target of nulls can take over a minute to collect.** `walk<T>` has one local, an array of `record(thunk: closure, cache: reference(T))`, and calls itself with `reference(T)`, starting from `number`. `body<T>` captures a T. Allocate one table of n entries, all zeros, and enter n frames that each hold it. In frame k, set entry k's `thunk` to the code of `body<T>` and a new object `[0]`. Every `cache` stays null. Then collect once.
- **Right:** well under a second. README.md says that "a generic function can hold a large table at a new type in every frame, where the types only differ in … the targets of nulls". If `body` captures a number instead, the same 120,000 words at n = 30,000 take 30 ms.
- **Seen:** 2.3 s at n = 5,000, 9.9 s at 10,000 and 77 s at 30,000. The counts of objects and words were right.

**2. A loop of tail calls that makes no new type can take hundreds of megabytes.** With a capacity of 60, describe 3,000 functions that have no type parameters and one local, a reference to three numbers. Give each one call site with no caller, as for a call through a table. Enter one. In each turn, make room for 3 words, allocate them, and make a tail call by a random site.
- **Right:** memory stays level. README.md says that "a loop takes no more memory as it goes on, unless it keeps making new types", and only 4 layouts are ever remembered. With `leave` and `enter` in place of `tail_call`, 30 million turns take at most 13 MB, and 0.7 s.
- **Seen:** a peak of 48 MB after 1 million turns, 297 MB after 10 million, and 461 MB after 30 million, which took 13 s. With 300 functions, 10 million turns stay within 13 MB.

### For the owner to decide
README.md or NOTES.md names each of these. The first three damage data without warning.
- **Should a `Call` from another `Memory` be refused?** A frame that was entered by one, with the number 1 as its local, was scanned as this memory's function, and the number became 4.
- **Should there be a way to check an object's size against its type?** `allocate([1, 2])` held as a vector, with a dead `[99]` after it, is collected as `[1, 2, 99]`.
- **Should an array be able to have spare room?** `[10, 20, 30, 40]` held with a count of 2 is cut to `[10, 20]`, so a growable list has to keep its capacity as the count.
- **Should types that nothing uses any more be forgotten?** A million tail calls that each wrap T in a reference keep 484 MB, with one frame and an empty heap.
- **Is it acceptable that each way of cutting an object into fields reads it again?** One object of 10,000 references, held in 10,000 such ways, takes 5 s to collect.
