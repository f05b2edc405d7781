# Notes

## Open questions
- **Is a variant's case number a tag?** It's taken to be the program's own data, since a `match` needs it too. It's the first word of the variant's layout.
- **Where does an array's length go, with no header?** Beside its address, in the reference. So a reference to an array takes two words, and the array is only its items.
- **How large is the header that's saved?** One word of 8 bytes for each object.
- **When can't a root's type be resolved?** When `:unknown` reaches it, written there or passed down as a type argument. A name or a parameter that doesn't exist is refused earlier, as it's described.
- **What if one object is reached at two types that disagree?** That's taken to be the program's bug. Different sizes are reported as overlapping. At one size it isn't noticed, and the object is scanned under the first type alone. Noticing would mean keeping a type for each live object during a collection.
- **Should `allocate` take a type?** It takes bare words, so rule 2 is the program's to keep until a collection. If two words are allocated and held as a vector, the next word becomes its third, and that's only reported if it's live too or past the end. A type would let the size be checked, at the cost of a lookup on every allocation.
- **Should remembered layouts ever be forgotten?** They aren't, and they don't count toward the capacity. Each takes about 200 bytes. That only matters if generic code keeps making new types: a function that calls itself with two different wrappings of T made a million layouts over 50,000 collections, and 20 definitions that each use the next at two types make two million. The alternative is a limit, at which they're dropped or the collection fails.
- **Should a `Function` or a `Call` from another `Memory` be refused?** It's silently taken for the one with the same number, if there is one, so its frame is scanned under the wrong types. Refusing it would mean giving each `Memory` an identity, from its caller or from a source of random numbers.

## Rules that must always hold
Rules 1, 3 and 4 assume a *well-typed* heap: any two chains of references from the stack that end at the same object, of one word or more, agree on which of its words are references other than null, and on the type and count that each of those leads to. The names of fields and cases don't count, but those of definitions do. In any other heap, these three rules hold for each object at the first type that it's reached by. The other rules assume nothing.

1. A number is never followed or changed, even when its bits look like an address.
2. Each object occupies exactly its layout's size, so a vector of three numbers takes three words.
3. Whatever I can reach from the stack reads the same after a collection, and nothing else is kept.
4. A shared object is copied once, and is still shared afterward.
5. A root whose type can't be fully resolved stops the collection before anything moves.
6. A remembered layout never changes an answer.
7. The report's numbers are true.

## Other rules
- A local with an unknown part stops a collection even if it's null. An unknown argument that no local mentions doesn't.
- A definition can't have an unknown part, or contain itself without a reference or an array between.
- A type of more than 2^56 words has no size, and nor has one that holds it in place, even in a repeat of none.
- Every local is a root until its frame is left. Set one to null to let go of its object sooner.
- An array whose address is null is skipped, whatever its count. It can be read only if its items take no words.
- The case number of a variant that can hold no reference isn't read, so a bad one isn't reported.
- An object of no words has an address that isn't null, may share it with another object, and isn't counted in the report. Its old address may go unnoticed after a collection.
- The heap doesn't grow past its capacity. If `make_room` fails with `Full`, it has collected, so addresses have changed.
- One type that's written out hundreds of thousands of levels deep overflows the stack. Nesting through definitions or calls has no such limit.
