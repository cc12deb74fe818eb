// Publishes each citrus orchard's spray guide from its buyers' limits, for one packhouse.
// NOTES.md lists the rules that must always hold, and README.md says what checks each.
import cores
import settings
import system
import server/auth
import server/config
import server/http
import server/members
import server/private_rows
import server/saved_state
import ./access
import ./accounts
import ./calendar
import ./draft
import ./editions
import ./guide_page
import ./notices
import ./orchards
import ./people
import ./pickings
import ./preview
import ./recalls
import ./roles { Role }
import ./shipments
import ./staleness
import ./state { database }
import ./treatments

// A grower's rows can only be opened for that grower, for staff, or to write their notices. That
// takes these claims and those in access.stet.
claim never uses private_rows.read_as except [access.Viewer.open]
claim never uses access.notice_writer except [notices.write_next]

// `State.rules` refuses an edition that hasn't been approved, so these send every release through
// the check of its fingerprint, or of a new product's harm.
claim never uses state.State.approve except [editions.publish, editions.publish_product]
claim never uses notices.schedule except [editions.publish, editions.publish_product]
claim never uses editions.publish_product except [editions.list_product]

// Nor can a route make up the fingerprint to check against, or work out the one to quote.
claim never uses editions.publish except [editions.release]
claim never uses staleness.Trail.fingerprint except [preview.show, editions.release]

fn add_routes(edit router: http.Router<Text>) {
  accounts.add_routes(edit router)
  people.add_routes(edit router)
  draft.add_routes(edit router)
  preview.add_routes(edit router)
  editions.add_routes(edit router)
  orchards.add_routes(edit router)
  treatments.add_routes(edit router)
  pickings.add_routes(edit router)
  shipments.add_routes(edit router)
  recalls.add_routes(edit router)
  guide_page.add_routes(edit router)
  notices.add_routes(edit router)
  router.health("/healthz", () => true)
}

fn sign_in(request: http.SignInRequest) -> auth.SignIn<Text> {
  members.identify_caller(request, database.members())
}

pub fn main() {
  system.private_file_modes()  // so that this machine's other users can't read what it saves
  host = settings.host("HOST") else "127.0.0.1"
  port = settings.port("PORT") else 8080
  time_zone = calendar.zone_from_settings()

  // The largest body is a buyer with 1,000 limits.
  http_config = http.Config { max_body: 262_144, staff_role: Role.manager.rank }

  // Check the settings first, since opening the data may upgrade it, and that can't be undone.
  http_config.validate(host)
  with saved_state.Store = database.open(), settings.Given = settings.give(time_zone) {
    members.add_admin_from_env("MANAGER_NAME", "MANAGER_PASSWORD", database, Role.manager.rank)
    cores.each(config.core_count(port), _ => {
      http.serve(
        host,
        port,
        http_config,
        sign_in,
        http.coded_errors,
        add_routes,
        store: database.upkeep(),
      )
    })
  }
}
