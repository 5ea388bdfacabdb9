// How a request names the versions that an upload was made from.
import server/http
import ./hex
import ./versions { VersionId }

const max_sources = 10

fn is_id_list(text: Str) -> Bool {
  ids = text.split(',').list()
  ids.size <= max_sources and ids.all(id => hex.is_id(id) and ids.count(it => it == id) == 1)
}

type IdList = Text
  where is_id_list(it), "must be the IDs of 1 to 10 different versions, with commas between them"

pub data MadeFrom { made_from: IdList? }

// An empty list is refused, so that a client whose IDs went missing doesn't name nothing unawares.
pub MadeFrom is http.Query { null_is_none = false }

pub fn MadeFrom.ids(self) -> List<VersionId> {
  list = @made_from else return []
  list.split(',').map(id => "{id}")
}

test "a list has 1 to 10 different IDs, and nothing else" {
  ids = List.filled_by(11, n => n.hex(32))
  (a, b) = (ids[9], ids[10])
  expect IdList.of(ids[..each(1, 10)].join(",")) is not none
  expect IdList.of(ids.join(",")) is none
  expect MadeFrom { made_from: "{b},{a}" }.ids() == [b, a]
  for text in [
    "",
    ",",
    "{a},",
    ",{a}",
    "{a},,{b}",
    "{a}, {b}",
    "{a},{b},{a}",
    "{a}0",
    "v1",
    b.upper_ascii(),
  ] {
    expect IdList.of(text) is none
  }
}
