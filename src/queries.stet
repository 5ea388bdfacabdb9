// The parts of a query string that several routes share.
import error
import url
import server/http
import ./hex

// In both kinds of paging, `from` is the `next` of the page before, and the last page has none.
pub data ListPaging is http.Query { from: Text = "", limit: ListLimit = 50 }

pub data PreviewPaging is http.Query {
  from: PreviewCursor = "",
  limit: PreviewLimit = max_preview_paths,
}

type ListLimit = Int where 1 <= it <= 200

// A master may have any number of copies, and a reply has to fit in a request's time and memory.
pub const max_preview_paths = 10_000
type PreviewLimit = Int where 1 <= it <= max_preview_paths

// Any other text would be compared with the files' ids too, and could hide them all.
type PreviewCursor = Text
  where it == "" or hex.is_id(it), "must be empty, or the next of the page before"

// For a route that takes `MadeFrom`. The library skips a parameter that it doesn't know, so a
// misspelled `made_from` would name nothing, and a recall would miss that upload.
pub fn refuse_other_parameters(request: http.Request, taken: [Str], message: error.Sentence) {
  query = request.target().cut('?').1 else return
  if not url.parse_query(query).all(it => taken.has(it.name)) { fail error.bad_request(message) }
}
