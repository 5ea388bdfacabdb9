import server/attachments { fake_file }

// v1 and v2 are a master's. r1 is an edit of v1, and s1 and t1 are edits of r1.
fn family() -> Versions {
  var versions = Versions {}
  sources: List<(Text, Text?)> = [
    ("v1", none),
    ("v2", none),
    ("r1", "v1"),
    ("s1", "r1"),
    ("t1", "r1"),
  ]
  for (id, source) in sources {
    versions.add(id, "file", Sources { edit_of: source }, fake_file(id), Moment.epoch())
  }

  versions
}

fn because(reason: Str) -> Withdrawal { Withdrawal { reason, at: Moment.epoch() } }

fn blocked_after_withdrawing(id: Str) -> Text {
  var versions = family()
  versions.withdraw("file", id, because("nuts"))
  ["v1", "v2", "r1", "s1", "t1"]
    .filter(other => versions.blocked_by("file", other) is not none)
    .join(" ")
}

expect blocked_after_withdrawing("v1") == "v1 r1 s1 t1"
expect blocked_after_withdrawing("v2") == "v2"
expect blocked_after_withdrawing("r1") == "r1 s1 t1"
expect blocked_after_withdrawing("s1") == "s1"

test "a version is blocked by each source that it names, and by theirs" {
  var versions = family()
  versions.add(
    "merged",
    "file",
    Sources { made_from: ["s1", "v2"] },
    fake_file("merged"),
    Moment.epoch(),
  )
  unsafe = each("v1", "v2", "r1", "s1", "t1")
  versions.withdraw("file", unsafe, because("nuts"))
  expect versions.blocked_by("file", "merged") == if unsafe == "t1" { none } else { unsafe }
}

test "a version is made from a list of others only if it's descended from each" {
  versions = family()
  ancestors: List<VersionId> = ["v1", "s1", "r1"]
  expect versions.is_descended_from_all("s1", ancestors[..each(0..=3)])
  expect not versions.is_descended_from_all("s1", ["v1", each("v2", "t1"), "r1"])
}

test "the nearest withdrawal is the one that's named" {
  var versions = family()
  versions.withdraw("file", "v1", because("nuts"))
  expect versions.blocked_by("file", "s1") == "v1"
  versions.withdraw("file", "r1", because("sesame"))
  expect versions.blocked_by("file", "s1") == "r1"
}

test "a blocked version's bytes aren't given out" {
  var versions = family()
  versions.withdraw("file", "r1", because("nuts"))
  expect versions.content("file", "v1").sha256 == fake_file("v1").sha256
  expect versions.content("file", "s1") fails error.Error { status: 403, .. }
}

test "a second withdrawal keeps the first reason" {
  var versions = family()
  for reason in ["nuts", "sesame"] { versions.withdraw("file", "v1", because(reason)) }
  expect versions.withdrawn.get(("file", fake_file("v1").sha256))?.withdrawal == because("nuts")
}

test "a file has at most 10,000 versions, and a withdrawal reaches the last of them" {
  var versions = Versions(), source: VersionId? = none
  for n in 1..=10_000 {
    versions.add("{n}", "file", Sources { edit_of: source }, fake_file("{n}"), Moment.epoch())
    source = "{n}"
  }

  expect versions.add(
    "more",
    "file",
    Sources { edit_of: source },
    fake_file("more"),
    Moment.epoch(),
  ) fails error.Error { status: 409, .. }

  versions.withdraw("file", "1", because("nuts"))
  expect versions.blocked_by("file", "10000") == "1"
}
