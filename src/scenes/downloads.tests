// A download's headers, and downloads that are repeated or resumed.
import server/scenarios { Reply, TestClient }
import ../main { with_server }
import ./helpers { Bakery, copy_file, download, info, move_file, open_bakery, refusal_of, withdraw }

with scenarios

data Download { url: Text, name: Text, etag: Text }

// Returns the downloads of north's copy and of its version, whose files have other names by now.
fn renamed_downloads(bakery: Bakery, version: Str) -> List<Download> {
  expect copy_file(bakery.north, "head-office/rye.txt", "north/cards/dark.txt").status() == 201
  expect move_file(bakery.head, "head-office/rye.txt", "head-office/breads/light.txt").status()
    == 200
  [("/files/north/cards/dark.txt", "dark.txt"), ("/versions/{version}/content", "light.txt")].map(
    ((url, name)) => Download { url, name, etag: bakery.north.get(url).header("etag") }
  )
}

fn Download.repeat(self, by: TestClient) -> Reply {
  by.with_header("if-none-match", @etag).get(@url)
}

fn Download.resume(self, by: TestClient) -> Reply {
  by.with_header("if-range", @etag).with_header("range", "bytes=5-").get(@url)
}

test "a download is an attachment with its file's present name, and can be repeated or resumed" {
  with_server(() => {
    bakery = open_bakery("rye.txt", "Rye, salt", [])
    north = bakery.north
    for sent in renamed_downloads(bakery, info(north, "head-office/rye.txt", "version")) {
      reply = north.get(sent.url)
      expect reply.status() == 200 and reply.body == "Rye, salt"
      expect reply.header("content-disposition")
        == "attachment; filename=\"{sent.name}\"; filename*=UTF-8''{sent.name}"
      expect reply.header("content-type") == "application/octet-stream"

      expect sent.repeat(north).status() == 304
      rest = sent.resume(north)
      expect rest.status() == 206 and rest.body == "salt"
    }
  })
}

test "a withdrawal needs a reason of up to 2,000 bytes, and then refuses even a resumed download" {
  with_server(() => {
    bakery = open_bakery("rye.txt", "Rye, salt", [])
    Bakery { head, north, .. } = bakery
    v1 = info(head, "head-office/rye.txt", "version")
    downloads = renamed_downloads(bakery, v1)
    for reason in ["", "  ", "x".repeat(2001)] {
      expect withdraw(head, v1, reason).status() == 400
      expect download(north, "north/cards/dark.txt") == "Rye, salt"
    }

    expect withdraw(head, v1, "x".repeat(2000)).status() == 200
    for sent in downloads {
      expect refusal_of(sent.repeat(north)) == :blocked
      expect refusal_of(sent.resume(north)) == :blocked
    }
  })
}
