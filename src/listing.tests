import ./catalog_helpers { fake_upload, nuts }

// The copies in `marked` are both flagged and blocked, and the rest are neither.
fn numbered_copies(count: Int, marked: [Int]) -> Catalog {
  var catalog = Catalog()
  catalog.add_master("master", "head-office/rye", fake_upload("v1"))
  for n in 0..count { catalog.add_copy("{n}", "north/{n.zero_pad(5)}", "master") }
  for n in marked { catalog.write("{n}", fake_upload("e{n}")) }
  catalog.write("master", fake_upload("v2"))
  catalog.withdraw("v1", nuts)
  catalog
}

fn pages(catalog: Catalog, only: Only, limit: Int) -> List<List<FileId>> {
  var found = List<List<FileId>>(), from = ""
  loop {
    page = page_of_only(catalog, only, "north/", ListPaging { from, limit })
    found.push(page.items)
    from = page.next else return found
  }
}

test "pages are full, and have each file that's wanted once" (is_marked: [Bool; 12]) {
  marked = List.filled_by(12, n => n).filter(n => is_marked[n])
  catalog = numbered_copies(12, marked)
  for only in Only.all {
    for limit in 1..=4 {
      listed = pages(catalog, only, limit)
      expect listed.flat_map(page => page) == marked.map(n => "{n}")
      expect listed.size == max(marked.size.ceil_div(limit), 1)
      expect listed[..listed.size - 1].all(page => page.size == limit)
    }
  }
}

test "a page only ends early once it has passed over 5,000 files" {
  catalog = numbered_copies(15_010, [0, 5000, 5001, 5002, 15_009])
  for only in Only.all {
    expect pages(catalog, only, 3).map(page => page.join(" "))
      == ["0 5000 5001", "5002", "", "15009"]
    expect pages(catalog, only, 1).map(page => page.join(" "))
      == ["0", "5000", "5001", "5002", "", "15009"]
  }
}

test "a withdrawal in one family lists none of another's files that have the same bytes" {
  var catalog = Catalog()
  for id in ["a", "b", "c"] {
    catalog.add_master(id, "north/{id}", fake_upload("rye", new_id: id))
  }

  catalog.add_copy("d", "north/d", "a")
  for version in ["a", "c"] { catalog.withdraw(version, nuts) }
  expect pages(catalog, :blocked, 50).map(page => page.join(" ")) == ["a c d"]
}
