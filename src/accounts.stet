// Signing up, logging in and leaving.
import server/account
import server/http { Anyone, NoLimit, Request, Response, SignedIn }
import server/members
import server/verbs { Verbs }
import ./state { database }

pub fn add_routes(edit router: http.Router<Text>) {
  router.write("POST /logout", log_out)

  // These hash a password, so they get a longer time limit.
  router.with(members.slow, group => {
    group.write("POST /join", join)
    group.write("POST /login", log_in)
    group.write("DELETE /me", leave)
  })

  // This removes a leaver's stored replies, and any mill that an older release had yet to remove.
  // The change is made as the leaver, and the proofs know them only as `tx.user_id`.
  members.on_removed(edit router, database, (state, tx, _) => state.remove_mill(tx.user_id))
}

// server/members limits these two itself. Give any other route that lets anyone write a rate limit
// (`stet doc http.Limit`).
fn join(_: Anyone<NoLimit>, request: Request) -> Response {
  members.sign_up_by_name(request, database)
}

fn log_in(_: Anyone<NoLimit>, request: Request) -> Response {
  members.log_in_by_name(request, database)
}

fn log_out(caller: SignedIn<Text>, request: Request) -> Response {
  members.log_out(request, caller, database)
}

// Ten minutes after logging in, a member has to send their password to do this. Their mill goes in
// the same change as their account, so that no close can come between the two.
fn leave(caller: SignedIn<Text>, request: Request) -> Response {
  password = account.password_if_sent(request)
  members.confirm_caller(request, caller, password, database, grace: 600s)
  database.write(request, caller, (state, tx) => {
    tx.allow_when_full()
    owner = copy tx.user_id
    state.remove_mill(owner)
    members.remove_account(edit tx, owner, members.as_self(), database)
    http.empty(204)
  })
}
