# Notes

## Open questions
- **Is it enough to read an object once for each way that its types lay it out?** The check mustn't grow with an object's size times its references. Repeats of a type don't read it again, and nor do types that only differ in names, in what wraps them, or in the targets of nulls and unused cases, unless they differ in about as many places as it has words. But 100 references that each cut one object of 100,000 words into different fields read it 100 times, which takes 0.3 s. The alternative is to refuse such a heap, though it's well typed.

## Rules that must always hold
A heap is *well typed* if any two chains of references from the stack that end at the same object, of one word or more, agree on which of its words are references other than null, and on the type and count that each of those leads to. The names of fields and cases don't count, but those of definitions do. No rule assumes this, and rules 1, 3 and 4 hold at every type that an object is held by.

1. A number is never followed or changed, even when its bits look like an address.
2. Each object occupies exactly its layout's size, so a vector of three numbers takes three words.
3. Whatever I can reach from the stack reads the same after a collection, and nothing else is kept.
4. A shared object is copied once, and is still shared afterward.
5. A root whose type can't be fully resolved stops the collection before anything moves.
6. A remembered layout never changes an answer.
7. The report's numbers are true.
8. A heap that isn't well typed stops the collection before anything moves. One that is, and has no bad word, is collected.
9. Whether a collection succeeds doesn't depend on the order in which an object's references are met.
10. What's kept about objects to compare their types lasts only for the collection, and takes none of the capacity.

## Other rules
- A variant's case number is the program's own data, and not a tag. It's the first word of the variant's layout.
- An array's count is beside its address, in the reference, so the array is only its items.
- The header that the report counts as saved is one word of 8 bytes for each object.
- A root's type is unresolved when `:unknown` reaches it, written there or passed down as a type argument. A name or a parameter that doesn't exist is refused earlier, as it's described.
- A local with an unknown part stops a collection even if it's null. An unknown argument that no local mentions doesn't.
- A definition can't have an unknown part, or contain itself without a reference or an array between.
- A type of more than 2^56 words has no size, and nor has one that holds it in place, even in a repeat of none.
- Every local is a root until its frame is left. Set one to null to let go of its object sooner.
- An array whose address is null is skipped, whatever its count. It can be read only if its items take no words.
- The case number of a variant that can hold no reference isn't read, so a bad one isn't reported.
- An object of no words has an address that isn't null, may share it with another object, and isn't counted in the report. Its old address may go unnoticed after a collection.
- The heap doesn't grow past its capacity. If `make_room` fails with `Full`, it has collected, so addresses have changed.
- One type that's written out hundreds of thousands of levels deep overflows the stack. Nesting through definitions or calls has no such limit.
