# Notes

## Open questions
- **Is a variant's case number a tag?** It's taken to be the program's own data, since a `match` needs it too. It's the first word of the variant's layout.
- **Where does an array's length go, with no header?** Beside its address, in the reference. So a reference to an array takes two words, and the array is only its items.
- **How large is the header that's saved?** One word of 8 bytes for each object.

## Rules that must always hold
1. A number is never followed or changed, even when its bits look like an address.
2. Each object occupies exactly its layout's size, so a vector of three numbers takes three words.
3. Whatever I can reach from the stack reads the same after a collection, and nothing else is kept.
4. A shared object is copied once, and is still shared afterward.
5. A root whose type can't be fully resolved stops the collection before anything moves.
6. A remembered layout never changes an answer.
7. The report's numbers are true.
