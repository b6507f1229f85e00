// The types of values that several routes read.
import server/http
import server/owned

pub type Name = Text
  where not it.is_blank() and it.char_count() <= 200,
    "must have 1 to 200 characters, and not only spaces"

pub type Vintage = Int where 1000 <= it <= 9999

// A number of bottles or cases in a request.
pub type Quantity = Int where 1 <= it <= 1_000_000
pub type Count = Int where 0 <= it <= 1_000_000

// In euro cents, for 75 cl.
pub type Price = Int where 1 <= it <= 10_000_000

// Reads a list's `after` and `limit` from the query string.
pub type Paging = owned.Wanted<100>

pub data WineFilter is http.Query { wine_id: Int? = none }
