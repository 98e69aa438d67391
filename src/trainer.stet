// Whoever runs the class. One account at most has the trainer's role.
import server/members
import server/rules
import server/saved_state { Draft, Tx }
import ./state { database }

pub const role = 1

// Adds the trainer whom the settings name, if that's a new name, in place of the former one.
pub fn set_up() {
  members.add_admin_from_env_with(
    "TRAINER_NAME",
    "TRAINER_PASSWORD",
    database,
    role,
    (Draft { tx, .. }, added) => { dismiss_all_but(edit tx, added.id) },
  )

  // An older release let former trainers keep the role.
  trainers = database.members().list().items.filter(member => member.role >= role)
  if trainers.size > 1 and trainers.last() is some(newest) {
    database.change(rules.no_caller(), (_, tx) => dismiss_all_but(edit tx, newest.id))
  }
}

fn dismiss_all_but(edit tx: Tx, trainer_id: Str) {
  tx.allow_when_full()
  for member in tx.members.list().items {
    if member.role >= role and member.id != trainer_id {
      members.set_role(edit tx, member.id, 0, members.allowed_by_app(), database)
    }
  }
}
