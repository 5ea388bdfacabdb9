// Accounts. Each works at one site.
import error
import json { Json }
import server/account { Password }
import server/http { Anyone, Created, NoLimit, Reply, Request, Response, SignedIn, Staff }
import server/members
import server/verbs { Verbs }
import ./paths { Site }
import ./state { database, head_office_role }

pub fn add_routes(edit router: http.Router<Text>) {
  router.write("POST /logout", log_out)
  router.write("DELETE /accounts/:name", remove)

  // These hash a password, so they get a longer time limit.
  router.with(members.slow, group => {
    group.write("POST /login", log_in)
    group.write("POST /password", change_password)
    group.write("POST /accounts", add)
  })
}

// The first account outranks the rest of head office, so that it can remove one of them.
pub fn add_first_account() {
  members.add_admin_from_env_with(
    "ADMIN_NAME",
    "ADMIN_PASSWORD",
    database,
    head_office_role + 1,
    (draft, admin) => draft.state.sites.insert(admin.id, paths.head_office),
  )
}

// server/members limits this route itself.
fn log_in(_: Anyone<NoLimit>, request: Request) -> Response {
  members.log_in_by_name(request, database)
}

fn log_out(caller: SignedIn<Text>, request: Request) -> Response {
  members.log_out(request, caller, database)
}

data NewPassword is Json { old_password: Password, new_password: Password }

fn change_password(caller: SignedIn<Text>, request: Request, form: NewPassword) -> Response {
  members.new_password(
    request,
    caller,
    form.old_password,
    form.new_password,
    database,
    (_, member) => { http.json_of(200, member) },
  )
}

data NewAccount is Json { name: Text, password: Text, site: Site }
data Account is Json { name: Text, site: Site }

fn add(caller: Staff<Text>, request: Request, new: NewAccount) -> Response {
  password = members.hash_password(new.password, database)
  database.write(request, caller, (state, tx) => {
    member = members.add_account(edit tx, new.name, password, database)

    // Otherwise an account that's named by an email address couldn't be found, to remove it.
    if member.unconfirmed {
      members.confirm_address(edit tx, member.id, member.name, members.as_staff(caller), database)
    }

    if new.site == paths.head_office {
      members.set_role(edit tx, member.id, head_office_role, members.as_staff(caller), database)
    }

    state.sites.insert(member.id, new.site)
    Created(Account { name: member.name, site: new.site }).respond()
  })
}

// Files belong to a site and not to an account, so they stay.
fn remove(caller: Staff<Text>, request: Request, name: Str) -> Response {
  database.write(request, caller, (state, tx) => {
    member = error.found(tx.members.by_name(name))
    members.remove_account(edit tx, member.id, members.as_staff(caller), database)
    state.sites.remove(member.id)
    http.empty(204)
  })
}
