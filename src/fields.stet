// Kinds of value that several routes accept or return.
import json { Json }
import unicode
import server/owned

pub type ShortText = Text
  where is_short_text(it), "must have 1 to 100 characters, and no space at either end"

fn is_short_text(text: Str) -> Bool { 1 <= text.char_count() <= 100 and unicode.trim(text) == text }

pub type Name = ShortText

// Reads a list's `after` and `limit` from the query string.
pub type Paging = owned.Wanted<200>

// A list that's sent whole. It has the shape of a page, so clients can read both alike.
pub data Items<T> { items: List<T> }
pub Items<T: Json> is Json
