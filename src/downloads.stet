// Sending a version's bytes to a client.
import error
import server/attachments
import server/http { Request }
import ./catalog { Catalog }
import ./paths { name_of }
import ./state { database }

// `find` returns the stored bytes, and the path that the download is named after.
//
// An upload of the same bytes frees the stored ones, perhaps just after they were found. So a
// download that can't begin only fails if they're still the ones to send.
pub fn send(
  request: Request,
  edit out: http.Stream,
  find: pure fn(Catalog) -> (attachments.File, Text) fails error.Error,
) {
  media_type = "application/octet-stream"
  loop {
    (content, path) = database.read(request, state => find(state.catalog))
    attachments.send(
      request,
      database.upload_folder(),
      content,
      media_type,
      name_of(path),
      edit out,
    ) catch e {
      has_begun = out.status() != 0
      if has_begun or database.read(request, state => find(state.catalog).0) == content { fail e }
      continue
    }

    return
  }
}
