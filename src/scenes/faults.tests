// In these tests, `simulate` has a crash, a power loss, a full disk or a failed sync at each write
// in turn.
import server/scenarios
import ../main { with_server }
import ./helpers {
  Bakery, cards, damage, delete_version, history_of, info, open_bakery, refusal_of, save, save_from,
  upload, withdraw,
}

with scenarios

test "whatever fails, an upload of the same bytes never damages a card, and mends it if accepted" {
  set_time_limit(5m)
  with_server(() => {
    Bakery { head, .. } = open_bakery()
    was_damaged = each(false, true)
    if was_damaged { damage("v1", :changed) }
    uploaded = simulate(() => upload(head, "head-office/rye", "v1"))

    if uploaded.end is :status(200) or not was_damaged { expect cards(head) == "v1 | v1 | v1" }
    expect history_of(head, "head-office/rye").size == 1
  })
}

test "whatever fails, a blocked version is deleted whole or not at all, and stays refused" {
  set_time_limit(5m)
  with_server(() => {
    Bakery { head, .. } = open_bakery()
    v1 = info(head, "head-office/rye", "version")
    v2 = save_from(head, "head-office/rye", "v2", [v1])
    v3 = save(head, "head-office/rye", "v3")
    _ = withdraw(head, v1)
    deleted = simulate(() => delete_version(head, v2))

    is_kept = head.get("/versions/{v2}").status() == 200
    if deleted.end is :status(204) { expect not is_kept }
    expect history_of(head, "head-office/rye") == if is_kept { [v3, v2, v1] } else { [v3, v1] }
    expect refusal_of(upload(head, "head-office/rye", "v2")) == :blocked
    expect cards(head) == "v3 | v3 | v3"
  })
}

test "whatever fails, an update or a withdrawal reaches every follower or none" {
  set_time_limit(5m)
  with_server(() => {
    Bakery { head, .. } = open_bakery()
    v1 = info(head, "head-office/rye", "version")
    (withdrawn, updated) =
      simulate(() => (withdraw(head, v1), upload(head, "head-office/rye", "v2")))

    is_withdrawn = head.get("/versions/{v1}").json_at("blocked_by") != "null"
    if withdrawn.end is :status(200) { expect is_withdrawn }
    is_updated = info(head, "head-office/rye", "version") != v1
    if updated.end is :status(200) { expect is_updated }
    expect cards(head)
      == if is_updated {
        "v2 | v2 | v2"
      } else if is_withdrawn {
        "blocked | blocked | blocked"
      } else {
        "v1 | v1 | v1"
      }
  })
}
