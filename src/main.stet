// A driving school's service, which works out the trucks and routes that each student may use.
// NOTES.md lists the rules that must always hold, and README.md says how each is checked.

import cores
import settings
import system
import server/auth
import server/config
import server/http
import server/members
import server/saved_state
import ./accounts
import ./assessments
import ./board
import ./escorts
import ./handovers
import ./key_requests
import ./progress
import ./rejections
import ./roles { Role }
import ./school
import ./state { database }

fn add_routes(edit router: http.Router<Text>) {
  accounts.add_routes(edit router)
  school.add_routes(edit router)
  assessments.add_routes(edit router)
  key_requests.add_routes(edit router)
  handovers.add_routes(edit router)
  escorts.add_routes(edit router)
  board.add_routes(edit router)
  progress.add_routes(edit router)
  router.health("/healthz", () => true)
}

fn sign_in(request: http.SignInRequest) -> auth.SignIn<Text> {
  members.identify_caller(request, database.members())
}

pub fn main() {
  system.private_file_modes()  // so that this machine's other users can't read what it saves
  host = settings.host("HOST") else "127.0.0.1"
  port = settings.port("PORT") else 8080
  http_config = http.Config {
    max_body: 65_536,
    staff_role: Role.instructor.rank,
    logged_params: ["id", "name", "student_id"],
  }

  // Check the settings first, since opening the data may upgrade it, and that can't be undone.
  http_config.validate(host)
  with saved_state.Store = database.open() {
    members.add_admin_from_env("OWNER_NAME", "OWNER_PASSWORD", database, role: Role.owner.rank)
    cores.each(config.core_count(port), _ => {
      http.serve(
        host,
        port,
        http_config,
        sign_in,
        rejections.respond,
        add_routes,
        store: database.upkeep(),
      )
    })
  }
}
