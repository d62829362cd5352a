// The values that requests and tables have in common.
import server/http

pub type Name = Text where 1 <= it.char_count() <= 200

// An ISO 3166 code. A made-up one will do, but only in capitals, so that "cl" can't pass as
// foreign.
pub type Country = Text
  where it.size == 2 and it.bytes.all(letter => letter is 'A'..='Z'), "must be two capital letters"

// A network's autonomous system number. 0 is reserved.
pub type Asn = Int where 1 <= it <= 4_294_967_295

pub fn parse_asn(text: Str) -> Asn? { Asn.of(try text.to_int()) }

// The most bytes in a request's body, and in one that's a list of rows.
pub const max_body = 65_536
pub const max_batch = 1 << 20

// For routes that take a list of rows. A batch holds up to about 25,000 relationships.
pub const batch_limits = http.Options { max_body: max_batch, cpu: 2s }
