// A scene runs the real server on a simulated network, disk and clock. This file starts that
// server, and has the scenes that try every route. The rest are in scenes/, by topic.
import server/access_test { Customer }
import server/attachments
import server/request_search
import server/scenarios
import ./scenes/helpers {
  add_account, copy_file, delete_version, log_in, move_file, open_site, save, server_settings,
  upload, upload_from, withdraw,
}

with scenarios

pub fn with_server(scene: fn()) { scenarios.run(main, settings: server_settings, scene) }

pub fn with_quota(quota: attachments.Options, scene: fn()) {
  options = saved_state.Options { ..store_options, files: quota }
  scenarios.run(() => {
    serve(options)
    0
  }, settings: server_settings, scene)
}

// Sends each route a request that works, for the next two tests to copy and vary.
fn set_up_site(name: Str) -> Customer {
  head = log_in("admin")
  site = open_site(head, name)
  _ = upload(head, "head-office/{name}", "{name} v1")
  _ = copy_file(site, "head-office/{name}", "{name}/rye")
  _ = copy_file(site, "{name}/rye", "{name}/spare")
  _ = move_file(site, "{name}/spare", "{name}/window")
  version = upload(site, "{name}/rye", "{name}'s own").text_at("version")
  _ = upload_from(site, "{name}/rye", "{name}'s merge", [version])
  for path in ["files", "info", "history", "preview/update"] { _ = site.get("/{path}/{name}/rye") }
  _ = site.get("/files?only=flagged")
  _ = site.get("/preview/withdrawal/{version}")
  _ = site.get("/versions/{version}/content")
  _ = withdraw(head, upload(site, "{name}/old", "{name}'s old card").text_at("version"))
  _ = site.delete("/files/{name}/old")
  mistake = save(site, "{name}/sign", "{name}'s mistake")
  _ = upload(site, "{name}/sign", "{name}'s sign")
  _ = delete_version(site, mistake)
  _ = add_account(head, "{name}-leaver", name)
  _ = head.delete("/accounts/{name}-leaver")
  Customer { people: [site], staff: [head], staff_only: ["/accounts/*", "/versions/:id/withdraw"] }
}

// Every site may read every file, so this looks for a stranger getting in, or a site doing what's
// only for head office.
test "each route keeps out those who may not use it" {
  set_time_limit(5m)
  access_test.run(with_server, set_up_site, [:shared("/*")])
}

test "no sequence of requests breaks a rule or panics" (seed: request_search.Seed) {
  request_search.run(with_server, seed, set_up_site)
}
