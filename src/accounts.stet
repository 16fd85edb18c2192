// Each team has an account. It can't be renamed or removed, so that the name on a piece always
// means the same team.
import error
import server/http { Anyone, NoLimit, Request, Response, SignedIn }
import server/members
import server/verbs { Verbs }
import ./state { database, is_name }

pub fn add_routes(edit router: http.Router<Text>) {
  router.write("POST /logout", log_out)

  // These hash a password, so they get a longer time limit.
  router.with(members.slow, group => {
    group.write("POST /join", join)
    group.write("POST /login", log_in)
  })
}

// server/members limits the rate of these two itself.
fn join(_: Anyone<NoLimit>, request: Request) -> Response {
  // Reports name a supplier, so no team may spell its name with letters that pass for others.
  claim before members.sign_up_and_log_in(_, sent, _, _) { is_name(sent.name) }

  login = members.login_in(request, "name")
  if not is_name(login.name) {
    fail error.bad_request(
      "A team's name is 1 to 64 of a-z, 0-9, '.', '_' and '-', and starts with a letter or digit.",
      code: "bad_name",
    )
  }

  members.sign_up_and_log_in(request, login, database, (_, team) => team.to_member().to_response())
}

fn log_in(_: Anyone<NoLimit>, request: Request) -> Response {
  members.log_in_by_name(request, database)
}

fn log_out(caller: SignedIn<Text>, request: Request) -> Response {
  members.log_out(request, caller, database)
}
