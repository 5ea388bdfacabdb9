// Accounts. Each works at one site.
import server/http { Anyone, NoLimit, Request, Response }
import server/members
import server/verbs { Verbs }
import ./paths
import ./state { database, head_office_role }

pub fn add_routes(edit router: http.Router<Text>) {
  // These hash a password, so they get a longer time limit.
  router.with(members.slow, group => { group.write("POST /login", log_in) })
}

// The first account outranks the rest of head office, so that it can remove one of them.
pub fn add_first_account() {
  members.add_admin_from_env_with(
    "ADMIN_NAME",
    "ADMIN_PASSWORD",
    database,
    head_office_role + 1,
    (draft, admin) => draft.state.sites.insert(admin.id, paths.head_office),
  )
}

// server/members limits this route itself.
fn log_in(_: Anyone<NoLimit>, request: Request) -> Response {
  members.log_in_by_name(request, database)
}
