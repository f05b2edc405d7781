// The tables that types, layouts and codes are looked up in. Nothing is ever removed from them.
import ./codes { Codes }
import ./description { Definitions }
import ./known { Known }
import ./layouts { Layouts }
import ./shape { Words }
import ./type_table { TypeTable }

// The layouts and the codes both name their types by ids from `types`.
pub data Tables { types: TypeTable, layouts: Layouts, codes: Codes }

pub fn Tables.new(take definitions: Definitions) -> Tables {
  Tables { types: TypeTable.new(definitions), layouts: Layouts.new(), codes: Codes.new() }
}

pub spec fn Tables.known(self) -> Known { @layouts.known(@types) }

pub spec fn Tables.agree(self) -> Bool { @known().is_right() and @codes.agree_with(@types) }

// There may be new types and layouts, and the tables still agree.
pub spec fn Tables.grew_from(self, earlier: Tables) -> Bool {
  @agree() and @known().extends(earlier.known()) and identical(@codes, earlier.codes)
}

pub spec fn Tables.with_codes(self, words: [u64]) -> Words {
  Words { bare: words, codes: @codes.meanings }
}
