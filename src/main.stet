// A substitute job board for a school district. NOTES.md lists the rules that must always hold.

import cores
import settings
import system
import server/auth
import server/config
import server/http
import server/members
import server/saved_state
import ./accounts
import ./people
import ./schools
import ./timetables
import ./absences
import ./late_absences
import ./principals
import ./corrections
import ./substitutes
import ./colleagues
import ./closures
import ./options
import ./rates
import ./statements
import ./state { database, Person }

fn add_routes(edit router: http.Router<Text>) {
  accounts.add_routes(edit router)
  people.add_routes(edit router)
  schools.add_routes(edit router)
  timetables.add_routes(edit router)
  absences.add_routes(edit router)
  late_absences.add_routes(edit router)
  principals.add_routes(edit router)
  corrections.add_routes(edit router)
  substitutes.add_routes(edit router)
  colleagues.add_routes(edit router)
  closures.add_routes(edit router)
  rates.add_routes(edit router)
  statements.add_routes(edit router)
  router.health("/healthz", () => true)
}

fn sign_in(request: http.SignInRequest) -> auth.SignIn<Text> {
  members.identify_caller(request, database.members())
}

pub fn main() {
  system.private_file_modes()  // so that this machine's other users can't read what it saves
  host = settings.host("HOST") else "127.0.0.1"
  port = settings.port("PORT") else 8080
  http_config = http.Config { max_body: 65_536 }

  // Check the settings first, since opening the data may upgrade it, and that can't be undone.
  http_config.validate(host)
  with saved_state.Store = database.open() {
    members.add_admin_from_env_with("ADMIN_NAME", "ADMIN_PASSWORD", database, (draft, admin) => {
      draft.state.people.insert(admin.id, Person { name: "District office", role: :office })
    })

    cores.each(config.core_count(port), _ => {
      http.serve(
        host,
        port,
        http_config,
        sign_in,
        http.coded_errors,
        add_routes,
        store: database.upkeep(),
        order: options.OnlyKnownNames { max_body: http_config.max_body },
      )
    })
  }
}
