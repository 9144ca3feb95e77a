// The kinds of value that callers send. Each is checked once, as a request is read.

const code_characters = ascii_set_where(c => c is 'a'..='z' | 'A'..='Z' | '0'..='9' | '-' | '_')

// Whether text can be used as an id that the caller chooses. It has to be safe in a path.
fn is_code(text: Str) -> Bool {
  1 <= text.size <= 64 and text.bytes.all(c => code_characters.has(c))
}

pub type DepotId = Text where is_code(it), "must be 1 to 64 of A-Z, a-z, 0-9, - and _"
pub type CustomerOrderRef = Text where is_code(it), "must be 1 to 64 of A-Z, a-z, 0-9, - and _"
pub type SupplierOrderRef = Text where is_code(it), "must be 1 to 64 of A-Z, a-z, 0-9, - and _"

// A product's stock-keeping unit.
pub type Sku = Text where is_code(it), "must be 1 to 64 of A-Z, a-z, 0-9, - and _"

pub type Name = Text where 1 <= it.char_count() <= 200

const max_units = 1_000_000

pub type Units = Int where 1 <= it <= max_units
pub type UnitsOrZero = Int where 0 <= it <= max_units
pub type Minutes = Int where 1 <= it <= 366 * 24 * 60
pub type Days = Int where 1 <= it <= 366
pub type DaysOrZero = Int where 0 <= it <= 366
