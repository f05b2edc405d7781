# Notes

## Open questions
None.

## Rules that must always hold
A heap is *well typed* if any two chains of references from the stack that end at the same object, of one word or more, agree on which of its words are references other than null, and on the type and count that each of those leads to. The names of fields and cases don't count, but those of definitions do. A closure's address is a reference to one value of the type that its code captures, and the code is a number. No rule assumes a well-typed heap, and rules 1, 3 and 4 hold at every type that an object is held by.

1. A number is never followed or changed, even when its bits look like an address.
2. Each object occupies exactly its layout's size, so a vector of three numbers takes three words.
3. Whatever I can reach from the stack reads the same after a collection, and nothing else is kept.
4. A shared object is copied once, and is still shared afterward.
5. A root whose type can't be fully resolved stops the collection before anything moves.
6. A remembered layout never changes an answer.
7. The report's numbers are true.
8. A heap that isn't well typed stops the collection before anything moves, however large its objects are. One that is, and has no bad word, is collected.
9. Whether a collection succeeds doesn't depend on the order in which an object's references are met.
10. What's kept about objects to compare their types lasts only for the collection, and takes none of the capacity.
11. A code stands for the same function and type arguments for as long as the memory lasts, whatever has been described, entered, left or collected since.
12. Whatever I can reach through a closure, or from a frame that I entered by its code, reads the same after a collection, and nothing that I can't reach is kept.
13. However many tail calls I make in a row, the stack has as many frames as it had before the first.
14. A tail call changes no word in the heap, or in an older frame.
15. An offset is the one that the descriptions give, whatever has been asked before.
16. A loop of tail calls that makes no new type takes no more memory as it goes on.

## Other rules
- A variant's case number is the program's own data, and not a tag. It's the first word of the variant's layout.
- An array's count is beside its address, in the reference, so the array is only its items.
- The header that the report counts as saved is one word of 8 bytes for each object.
- A failure's text groups the digits of a count of words, as in 1,999, but not those of a depth, an offset, an address or a bad word.
- A root's type is unresolved when `:unknown` reaches it, written there or passed down as a type argument. A name or a parameter that doesn't exist is refused earlier, as it's described.
- A local with an unknown part stops a collection even if it's null. An unknown argument that no local mentions doesn't.
- A definition can't have an unknown part, or contain itself without a reference or an array between.
- A type of more than 2^56 words has no size, and nor has one that holds it in place, even in a repeat of none.
- Every local is a root until its frame is left, or replaced by a tail call. Set one to null to let go of its object sooner.
- An array whose address is null is skipped, whatever its count. It can be read only if its items take no words.
- The case number of a variant that can hold no reference isn't read, so a bad one isn't reported. It's laid out as plain numbers, so a large object is read again for a type that gives it a reference, even in an unused case.
- Codes count from 1, in the order in which they're first given out, and a function has one code for each list of type arguments. The names of fields and cases don't count, but those of definitions do.
- Asking for a code fails only if a type argument or the captured type has an unknown part, even an argument that nothing mentions. It then uses up no code. A frame that would stop a collection doesn't stop it, and nor does a captured type that has no size.
- Asking for the code of a call that can't be entered panics, and so does entering by a word that's no code, or measuring what one captures.
- Asking for a code never collects, changes no word, takes none of the capacity, and doesn't cost the stack's depth each time.
- `offset_of` reads the type that it's given, so a wide type is only quick to ask in if it's given by the name of its definition.
- What a code captures has a size, but no `offset_of`. That goes by the names of fields, and one code stands for arguments whose fields have other names.
- A closure whose address is null is skipped, whatever its code. Otherwise a code that hasn't been given out stops the collection, under any of the object's types.
- A tail call's callee gets the type arguments that an ordinary call would give it, and keeps them though its caller's frame has gone.
- A function's locals, with its type arguments put in, are a type. So a loop makes a new type when its locals are of types that they haven't had together before, but not when only its arguments are.
- A tail call never fails or collects, and gives out no code. A callee's frame that's unresolved or the wrong size stops the next collection, and the frame that it replaced no longer does.
- A tail call panics if there's no frame to replace, or if its call site couldn't be entered. A site that has no caller can replace any frame.
- An object of no words has an address that isn't null, may share it with another object, and isn't counted in the report. Its old address may go unnoticed after a collection.
- The heap doesn't grow past its capacity. If `make_room` fails with `Full`, it has collected, so addresses have changed.
- One type that's written out hundreds of thousands of levels deep overflows the stack. Nesting through definitions or calls has no such limit.
