import server/attachments { fake_file }

fn bytes(text: Str, new_id: Str) -> Upload {
  Upload { content: fake_file(text), new_id, at: Moment.epoch() }
}

test "an update reaches the last generation, which can't be copied" {
  var catalog = Catalog()
  catalog.add_master("0", "site/0", bytes("v1", "v1"))
  for n in 1..=100 { catalog.add_copy("{n}", "site/{n}", "{n - 1}") }
  catalog.write("0", bytes("v2", "v2"))
  expect catalog.version_of("100") == "v2"
  expect catalog.add_copy("101", "site/101", "100") fails error.Error { status: 409, .. }
}
