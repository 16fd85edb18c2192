// Each team has an account. It can't be renamed or removed, so that the name on a piece always
// means the same team.
import server/http { Anyone, NoLimit, Request, Response, SignedIn }
import server/members
import server/verbs { Verbs }
import ./names { is_name }
import ./state { database }

pub fn add_routes(edit router: http.Router<Text>) {
  router.write("POST /logout", log_out)

  // These hash a password, so they get a longer time limit.
  router.with(members.slow, group => {
    group.write("POST /join", join)
    group.write("POST /login", log_in)
  })
}

// server/members limits the rate of these two itself.
fn join(_: Anyone<NoLimit>, request: Request) -> Response {
  // Reports name a supplier, so no team may spell its name with letters that pass for others.
  claim before members.sign_up_and_log_in(_, sent, _, _) { is_name(sent.name) }

  login = members.login_in(request, "name")
  names.check_team_name(login.name)
  members.sign_up_and_log_in(request, login, database, (_, team) => team.to_member().to_response())
}

fn log_in(_: Anyone<NoLimit>, request: Request) -> Response {
  members.log_in_by_name(request, database)
}

fn log_out(caller: SignedIn<Text>, request: Request) -> Response {
  members.log_out(request, caller, database)
}
