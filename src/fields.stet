// Types that several routes read from a request.

import error
import format
import unicode
import url
import server/http
import server/owned

pub type Name = Text
  where it.char_count() <= 200 and it.chars.any(char => is_visible(char)),
    "must have 1 to 200 characters, and not be blank"

fn is_visible(char: Char) -> Bool {
  not (char.is_space() or unicode.category(char) is :control or unicode.is_default_ignorable(char))
}

pub type Note = Text where it.char_count() <= 2000

// A list's `after` and `limit`, from the query string.
pub type Paging = owned.Wanted<100>

// The library ignores a query's unknown names and empty values, so a mistyped filter would list
// everything. Every list takes one of these, which refuses any name but those of `Paging` and its
// `Filter`, and a filter with no value.
pub type KnownNames<Filter> {}

pub data NoFilter is http.Query {}

const names_in<T: http.Query>: List<Str> = format.names_of<T, http.InQuery>()

pub KnownNames<Filter: http.Query> is http.Input {
  source = :request
  fn read(request: http.Request, _name: Str) -> KnownNames<Filter> {
    (_, query) = request.target().cut('?')
    for param in url.parse_query(query else "") {
      if not names_in<Paging>.has(param.name) and not names_in<Filter>.has(param.name) {
        unknown = error.bad_request("isn't a known field", code: "unknown_name")
        fail error.with_field(unknown, param.name)
      }

      if names_in<Filter>.has(param.name) and param.value.is_empty() {
        fail error.with_field(error.bad_request("needs a value"), param.name)
      }
    }

    KnownNames {}
  }
}
