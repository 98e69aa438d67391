// Saves data as older releases did, for the scenes about opening it.
import server/members
import server/rules
import server/saved_state
import server/scenarios { run_command }
import ./main
import ./mill { Mill }
import ./state { database }

// A scene that runs this in place of `main` may take the three steps below, while no server is up.
pub fn old_or_new_main() -> u8 {
  step = Env.get("OLD_STEP") else return main.main()
  take_step(step, Env.get("SUBJECT") else "") catch _ { return 1 }
  0
}

// Leaves any former trainer the role, and doesn't record that the region has had one.
pub fn add_trainer(name: Str) { run("add_trainer {login_for(name)}") }

// Makes none of today's checks on the mill's name.
pub fn open_mill(owner: Str, name: Str) { run("open_mill SUBJECT={name} {login_for(owner)}") }

// An older release removed the account first, and could be killed before it got to the mill.
pub fn remove_just_the_account(name: Str) { run("remove_account SUBJECT={name}") }

fn login_for(name: Str) -> Text { "NAME={name} PASSWORD='{name} password'" }

fn run(step_and_settings: Str) {
  expect run_command("OLD_STEP={step_and_settings}").exit_code == 0
}

fn take_step(step: Str, subject: Str) {
  with saved_state.Store = database.open() {
    match step {
      "add_trainer" => members.add_admin_from_env("NAME", "PASSWORD", database)

      // Only an admin can be added with no server.
      "open_mill" => members.add_admin_from_env_with(
        "NAME",
        "PASSWORD",
        database,
        (draft, owner) => { draft.state.mills.insert(owner.id, Mill { name: subject }) },
      )
      "remove_account" => {
        member = database.members().by_name(subject) else panic("they've joined")
        database.change(rules.no_caller(), (_, tx) => {
          members.remove_account(edit tx, member.id, members.allowed_by_app(), database)
        })
      }
      else => panic("there's no such step")
    }
  }
}
