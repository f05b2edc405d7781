// Types that several files' tests use.
import ./description { Definition, Definitions, Type }
import ./tables { Tables }
import ./type_table { TypeId }

pub fn t() -> Type { :parameter("T") }
pub fn vec3() -> Type { :named("Vec3", []) }
pub fn pair(first: Type, second: Type) -> Type { :named("Pair", [first, second]) }
pub fn option(item: Type) -> Type { :named("Option", [item]) }
pub fn cell(item: Type) -> Type { :named("Cell", [item]) }
pub fn list(item: Type) -> Type { :reference(cell(item)) }
pub fn nest(item: Type) -> Type { :reference(:named("Nest", [item])) }

pub fn samples() -> List<Definition> {
  [
    Definition { name: "Vec3", body: :record([("x", :number), ("y", :number), ("z", :number)]) },
    Definition {
      name: "Pair",
      parameters: ["A", "B"],
      body: :record([("first", :parameter("A")), ("second", :parameter("B"))]),
    },
    generic("Option", :variant([("none", :record([])), ("some", t())])),
    generic("Cell", :record([("head", t()), ("tail", list(t()))])),

    // Each link's item is twice as large as the last, so this leads to endlessly many types.
    generic("Nest", :record([("item", t()), ("rest", nest(pair(t(), t())))])),
  ]
}

pub fn generic(name: Str, body: Type) -> Definition { Definition { name, parameters: ["T"], body } }

pub fn sample_tables() -> Tables { Tables.new(Definitions.new(samples())) }

pub fn id_of(edit tables: Tables, written: Type) -> TypeId {
  tables.types.substitute(written, [], [])
}
