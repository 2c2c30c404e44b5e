// People's accounts and sessions. An account reaches nothing until it's added to an organization.
import server/http { Anyone, NoLimit, Request, Response }
import server/members
import server/members_sql
import server/verbs { Verbs }

pub const accounts = members_sql.Accounts {}

pub fn add_routes(edit router: http.Router<Text>) {
  // These hash a password, so they get a longer time limit. server/members limits their rate.
  router.with(members.slow, group => { group.write("POST /login", log_in) })
}

fn log_in(_: Anyone<NoLimit>, request: Request) -> Response {
  members.log_in_by_name(request, accounts)
}
