// The Same Fibers Again: a paper mill game, served over HTTP. NOTES.md has the rules that must
// always hold, and README.md says how each one is checked.
import cores
import settings
import system
import server/auth
import server/config
import server/http
import server/members
import server/saved_state
import ./accounts
import ./clock
import ./invitations
import ./mill_routes
import ./privacy
import ./region_routes
import ./report_routes
import ./schedule { Schedule }
import ./state { database }
import ./trainer

fn add_routes(edit router: http.Router<Text>) {
  accounts.add_routes(edit router)
  invitations.add_routes(edit router)
  mill_routes.add_routes(edit router)
  region_routes.add_routes(edit router)
  report_routes.add_routes(edit router)
  clock.add_job(edit router)
  router.health("/healthz", () => true)
}

fn sign_in(request: http.SignInRequest) -> auth.SignIn<Text> {
  members.identify_caller(request, database.members())
}

fn main() {
  system.private_file_modes()  // so that this machine's other users can't read what it saves
  host = settings.host("HOST") else "127.0.0.1"
  port = settings.port("PORT") else 8080
  new_schedule = Schedule.from_settings()
  http_config = http.Config { max_body: 65_536, staff_role: trainer.role }

  // Check the settings first, since opening the data may upgrade it, and that can't be undone.
  http_config.validate(host)
  with saved_state.Store = database.open() {
    trainer.set_up()
    if new_schedule is some(given) { schedule.keep(given) }
    cores.each(config.core_count(port), _ => {
      http.serve(
        host,
        port,
        http_config,
        sign_in,
        http.coded_errors,
        add_routes,
        store: database.upkeep(),
      )
    })
  }
}
