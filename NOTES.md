# Notes

## Open questions
None.

## Rules that must always hold
README.md says what a *well typed* heap is. No rule assumes one, and rules 1, 3 and 4 hold at every type that an object is held by.

1. A number is never followed or changed, even when its bits look like an address.
2. Each object occupies exactly its layout's size, so a vector of three numbers takes three words.
3. Whatever can be reached from any frame, through references or closures, reads the same after a collection, and nothing else is kept.
4. A shared object is copied once, and is still shared afterward.
5. A root whose type can't be fully resolved stops the collection before anything moves, and so does a heap that isn't well typed, however large its objects are.
6. A well typed heap whose frames are resolved and of the right size, and that has no bad word, is collected. That doesn't depend on the order in which references are met.
7. Nothing that's remembered changes an answer. A layout, a size or an offset is the one that the descriptions give, whatever has been asked before.
8. The report's numbers are true.
9. Only objects take any of the capacity, and what's kept to compare their types lasts only for the collection.
10. A code stands for the same function and type arguments for as long as the memory lasts.
11. A tail call only replaces the newest frame. The stack has as many frames as before, and no word changes in the heap or in an older frame.
12. A loop of tail calls that makes no new type takes no more memory as it goes on.

## Other rules
- The header that the report counts as saved is one word of 8 bytes for each object. A variant's case number and an array's count are the program's own data, and aren't counted as headers.
- A failure's text groups the digits of a count of words, as in 1,999, and of no other number.
- A local with an unknown part stops a collection even if it's null, whether `:unknown` was written there or passed down as a type argument. An unknown argument that no local mentions doesn't, though it does stop a code from being given out.
- A name or a parameter that doesn't exist is refused as it's described. So is a definition that has an unknown part, or that contains itself without a reference or an array between.
- A type of more than 2^56 words has no size, and nor has one that holds it in place, even in a repeat of none.
- Every local is a root until its frame is left or replaced. Set one to null to let go of its object sooner.
- An array whose address is null is skipped, whatever its count. It can be read only if its items take no words.
- The case number of a variant that can hold no reference isn't read, so a bad one isn't reported. It's laid out as plain numbers, so a large object is read again for a type that gives it a reference, even in an unused case.
- An object of no words has an address that isn't null, may share it with another object, and isn't counted in the report. Its old address may go unnoticed after a collection.
- A code is given out even if a frame would stop a collection, or if its captured type has no size.
- What a code captures has a size, but no `offset_of`. That goes by the names of fields, and one code stands for arguments whose fields have other names.
- `offset_of` reads the type that it's given, so a wide type is only quick to ask in if it's given by the name of its definition.
- A site that has no caller can be entered on top of any frame, and can replace any frame in a tail call.
- A function's locals, with its type arguments put in, are a type. So a loop makes a new type when its locals are of types that they haven't had together before, but not when only its arguments are.
- One type that's written out hundreds of thousands of levels deep overflows the stack. Nesting through definitions or calls has no such limit.
