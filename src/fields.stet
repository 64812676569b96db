// Kinds of value that several routes accept. Each is checked as the request is read.
import unicode
import server/owned

pub type Name = Text where is_name(it), "must have 1 to 100 characters, and no space at either end"

fn is_name(text: Str) -> Bool { 1 <= text.char_count() <= 100 and unicode.trim(text) == text }

// Reads a list's `after` and `limit` from the query string.
pub type Paging = owned.Wanted<200>
