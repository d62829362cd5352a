// The values that requests and tables have in common.

pub type Name = Text where 1 <= it.char_count() <= 200

// An ISO 3166 code. A made-up one will do, but only in capitals, so that "cl" can't pass as
// foreign.
pub type Country = Text
  where it.size == 2 and it.bytes.all(letter => letter is 'A'..='Z'), "must be two capital letters"
