// Whoever runs the class. One account at most has the trainer's role.
import server/members
import server/rules
import server/saved_state { Draft, Tx }
import ./state { State, database }

pub const role = 1

// Adds the trainer whom the settings name, if that's a new name, in place of the former one.
pub fn set_up() {
  members.add_admin_from_env_with(
    "TRAINER_NAME",
    "TRAINER_PASSWORD",
    database,
    role,
    (Draft { state, tx }, added) => appoint(edit state, edit tx, added.id),
  )

  // An older release didn't record that it had added a trainer, and let former ones keep the role.
  if database.state().has_had_trainer { return }
  everyone = database.members().list().items
  newest = everyone.last_where(member => member.role >= role) else return
  database.change(rules.no_caller(), (state, tx) => appoint(edit state, edit tx, newest.id))
}

// Leaves that member as the only one with the role.
fn appoint(edit state: State, edit tx: Tx, trainer_id: Str) {
  tx.allow_when_full()
  state.has_had_trainer = true
  for member in tx.members.list().items {
    if member.role >= role and member.id != trainer_id {
      members.set_role(edit tx, member.id, 0, members.allowed_by_app(), database)
    }
  }
}
