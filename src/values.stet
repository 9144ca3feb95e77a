// The kinds of value that callers send. Each is checked once, as a request is read.

const code_characters = ascii_set_where(c => c is 'a'..='z' | 'A'..='Z' | '0'..='9' | '-' | '_')

// A name that's chosen by the caller and is safe in a path, such as a depot's id.
pub type Code = Text
  where 1 <= it.size <= 64 and it.bytes.all(c => code_characters.has(c)),
    "must be 1 to 64 letters, digits, hyphens or underscores"

pub type Name = Text where 1 <= it.char_count() <= 200

// A product's stock-keeping unit.
pub type Sku = Code

const max_units = 1_000_000

pub type Units = Int where 1 <= it <= max_units
pub type UnitsOrZero = Int where 0 <= it <= max_units
pub type Minutes = Int where 1 <= it <= 366 * 24 * 60
