// The routes that are about versions.
import json { Json }
import server/http { Request, Response, Staff }
import server/verbs { Verbs }
import ./state { database }
import ./versions { Withdrawal }
import ./views

pub fn add_routes(edit router: http.Router<Text>) {
  router.write("POST /versions/:id/withdraw", withdraw)
}

type Reason = Text where not it.is_blank() and it.size <= 2000, "must have 1 to 2,000 bytes"
data Why is Json { reason: Reason }

fn withdraw(caller: Staff<Text>, request: Request, id: Str, why: Why) -> Response {
  database.write(request, caller, (state, tx) => {
    tx.allow_when_full()  // A full disk mustn't keep an unsafe recipe in use.
    state.catalog.withdraw(id, Withdrawal { reason: why.reason, at: tx.now })
    http.json_of(200, views.version(state.catalog, id))
  })
}
