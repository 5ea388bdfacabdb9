// If-Match and the other conditions that an upload or a file's deletion may have.
import error
import server/http { Request }
import ./catalog { Catalog }
import ./hex

// A copy may follow an update while someone is editing their download of it. With If-Match, they're
// told so, and their edit isn't recorded as made from a version that they never saw. The tag is the
// bytes' SHA-256, since attachments.send makes up a download's ETag and doesn't say what it is.
pub fn check(request: Request, catalog: Catalog, path: Str) {
  if request.header("if-match") is some(tags) and tags.trim() != "*" and not has_sha256(tags) {
    fail error.bad_request(
      "In If-Match, send the SHA-256 of the bytes that you downloaded, in lower-case hex and in quotes, or else *. A download's ETag can't be used."
    )
  }

  current = catalog.find(path)
    .map(id => http.Version { tag: catalog.versions.get(catalog.version_of(id)).sha256() })
  if request.check_preconditions(current) is :precondition_failed {
    fail error.new(412, "The file isn't as you last saw it.", code: "changed")
  }
}

// Whether this list has a tag that could match some file. A weak one never does.
fn has_sha256(tags: Str) -> Bool {
  var rest = tags
  while rest.cut('"') is (before, some(opened)) and opened.cut('"') is (tag, some(after)) {
    if hex.is_sha256(tag) and not before.ends_with("W/") { return true }
    rest = after
  }

  false
}
