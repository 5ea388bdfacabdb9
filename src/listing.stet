// The route that lists files, or just those that need work.
import json { Json }
import system
import server/http { Request, SignedIn }
import server/store { Page }
import server/verbs { Verbs }
import ./catalog { Catalog }
import ./queries { ListPaging }
import ./state { database }
import ./versions { FileId }
import ./views { FileView }

// No index can find flagged or blocked files, since that's worked out when someone asks. So a page
// may end early, once it has passed over this many others.
const max_passed_over = 5000

pub fn add_routes(edit router: http.Router<Text>) { router.read("GET /files", list) }

type Only = flagged | blocked

data Filter { prefix: Text = "", only: Only? }
Filter is http.Query { null_is_none = false }

data FilePage { files: List<FileView>, next: Text? }
FilePage is Json { writes_null = true }

fn list(_: SignedIn<Text>, request: Request, filter: Filter, paging: ListPaging) -> FilePage {
  database.read(request, state => {
    page = if filter.only is some(only) {
      page_of_only(state.catalog, only, filter.prefix, paging)
    } else {
      page_of_ids(state.catalog, filter.prefix, paging.from, paging.limit)
    }

    FilePage { files: views.files(state.catalog, page.items), next: page.next }
  })
}

fn page_of_only(catalog: Catalog, only: Only, prefix: Str, paging: ListPaging) -> Page<FileId> {
  searched = page_of_ids(catalog, prefix, paging.from, paging.limit + max_passed_over)
  found = keep_only(catalog, only, searched.items)
  if found.size <= paging.limit { return Page { items: found, next: searched.next } }

  // Only the store can make a cursor, so it's asked for a page that ends where this one does.
  end = searched.items.find(found[paging.limit]) else panic("it was found among these")
  Page { items: found[..paging.limit], next: page_of_ids(catalog, prefix, paging.from, end).next }
}

fn page_of_ids(catalog: Catalog, prefix: Str, from: Str, limit: Int) -> Page<FileId> {
  rows = catalog.files.all_by(it => it.path).with_prefix(prefix)
  rows.page<FileId>(from, limit, (id, _) => id, max_bytes: system.no_limit)
}

// Keeps their order.
fn keep_only(catalog: Catalog, only: Only, ids: [FileId]) -> List<FileId> {
  claim if catalog.is_valid() {
    every id: Text {
      result.has(id)
        == (ids.has(id) and match only {
          :flagged => catalog.is_flagged(id)
          :blocked => catalog.is_blocked(id)
        })
    }
  }

  match only {
    :flagged => ids.filter(id => catalog.flagged_by(id) is not none)
    :blocked => {
      blockers = catalog.blockers(ids)
      ids.filter(id => blockers.has(id))
    }
  }
}
