// Gives each term an id. Two types that differ only in the names of their fields and cases have
// different TypeIds, but are the same term.
import ./term { Form, Term }
import ./type_table { stand_for }

pub type TermId = Size

type Entry { form: Form, parts: List<TermId> }

pub type TermTable {
  entries: Set<Entry>,  // An entry's position is its id.

  // What each id stands for.
  pub readonly terms: ProofOnly<List<Term>>,
}
  claim @terms.size == @entries.size
  claim every id, entry in @entries.keys() {
    entry.form == @terms[id].form and stand_for(entry.parts, @terms[id].parts, @terms)
  }

  // No term has two ids.
  claim every id, term in @terms {
    every earlier in 0..id { @terms[earlier] != term }
  }

pub fn TermTable.new() -> TermTable { TermTable { entries: Set(), terms: proof_only([]) } }

pub fn TermTable.intern(
  edit self,
  take form: Form,
  take parts: List<TermId>,
  term: ProofOnly<Term>,
) -> TermId {
  proved require form == term.form, stand_for(parts, term.parts, @terms)
  claim (old @terms).is_prefix_of(@terms) and @terms.get(result) == term

  entry = Entry { form, parts }
  if @entries.position(entry) is some(id) { return id }

  @entries.put(entry)
  @terms = proof_only(@terms + [term])
  @entries.size - 1
}
