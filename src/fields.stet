// The types and limits that several routes' inputs share.
import server/owned

pub type Name = Text
  where not it.is_blank() and it.char_count() <= 100, "must have 1 to 100 characters"

pub type Remark = Text where it.char_count() <= 500, "must have at most 500 characters"

// Has room for 500 entries with a Remark each, though JSON may take 12 bytes for one character.
pub const max_list_body = 4 << 20

// Reads a list's `after` and `limit` from the query string.
pub type Paging = owned.Wanted<100>
