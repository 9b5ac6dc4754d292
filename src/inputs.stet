// Inputs that several routes read.
import server/owned
import ./planning/bands { Fish }

// A list's `after` and `limit`, from the query string.
pub type Paging = owned.Wanted<100>

pub type Name = Text
  where not it.is_blank() and it.char_count() <= 100, "must have 1 to 100 characters"

pub type SomeFish = Fish where it >= 1
