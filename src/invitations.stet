// The codes by which the trainer decides who runs a mill.
import codec
import json { Json }
import sha256
import server/http { Created, Reply, Request, Response, Staff }
import server/verbs { Verbs }
import ./refusal { Refusal }
import ./state { Invitation, State, database }

pub fn add_routes(edit router: http.Router<Text>) {
  router.write("POST /invitations", add_invitations)
}

type CodeCount = Int where 1 <= it <= 200
data NewInvitations is Json { count: CodeCount }
data CodesView is Json { codes: List<Text> }

// Only each code's hash is saved, so this reply is the one place where it's ever shown.
fn add_invitations(trainer: Staff<Text>, request: Request, new: NewInvitations) -> Response {
  database.write(request, trainer, (state, tx) => {
    codes = List.filled_by(new.count, _ => codec.hex(Random.bytes(16)))
    for code in codes { state.invitations.insert(sha256.sha256(code), Invitation {}) }
    tx.mark_response_secret()
    Created(CodesView { codes }).respond()
  })
}

// Uses up the code that a new mill came with. A region that has never had a trainer needs none.
pub fn admit(edit state: State, code: Text?) {
  if not state.has_had_trainer { return }
  key = sha256.sha256(code else fail Refusal.not_invited)
  if state.invitations.get(key)?.is_used != false { fail Refusal.not_invited }
  state.invitations.put(key, Invitation { is_used: true })
}
