// A service that follows an inspector along a roll of cloth, and says where to cut it.
//
// What must never happen, and what stops it. The numbers are those of the rules in NOTES.md.
// - 1. A roll doesn't add up, or a missed flaw changes its balance. See the claims of `Roll`,
//   `Roll.balance` and `State.add_missed_flaw`.
// - 2. Cloth is cut twice or uninspected, or some of an offcut is lost. See `Roll`'s claims and
//   `offcut_is_accounted_for`.
// - 3. A piece is too flawed or too narrow, or an order gets mixed shades or pieces that it didn't
//   agree to. `Roll`'s and `Order`'s claims rule those out, for a piece from an offcut too. For a
//   cut that's lost or a label that changes, see `State.rules` and `label_never_changes`.
// - 4. A roll and an order disagree about a piece. Every change is proved to keep `State.is_valid`.
// - 5. A flaw is dropped, counted twice, given the wrong points, or left off a tag or the claim.
//   See the claims of `State.add_report`, `State.add_missed_flaw`, `Roll.rewind`, `label.tag` and
//   `Evidence.new`.
// - 6. A flaw misses its report's stretch. See the claims of `State.add_report`.
// - 7 to 10. The advice is refused, scraps more than it sells, or scraps a length that's worth
//   keeping, cloth that's within its ticket or a piece that's wanted. stock.stet and the stages in
//   planner.stet see to that. It's only tested, in advice_rules.tests.
// - 11. A refused request leaves part of its change behind. Each is one transaction of the store.

import cores
import settings
import system
import server/auth
import server/config
import server/http
import server/members
import server/saved_state
import ./access { Role }
import ./routes/accounts
import ./routes/cuts
import ./routes/offcuts
import ./routes/orders
import ./routes/papers
import ./routes/points_table
import ./routes/rolls
import ./routes/shop_settings
import ./state { database }

fn add_routes(edit router: http.Router<Text>) {
  accounts.add_routes(edit router)
  points_table.add_routes(edit router)
  shop_settings.add_routes(edit router)
  orders.add_routes(edit router)
  rolls.add_routes(edit router)
  cuts.add_routes(edit router)
  offcuts.add_routes(edit router)
  papers.add_routes(edit router)
  router.health("/healthz", () => true)
}

fn sign_in(request: http.SignInRequest) -> auth.SignIn<Text> {
  members.identify_caller(request, database.members())
}

fn main() {
  system.private_file_modes()  // so that this machine's other users can't read what it saves
  host = settings.host("HOST") else "127.0.0.1"
  port = settings.port("PORT") else 8080
  http_config = http.Config {
    max_body: 262_144,
    staff_role: Role.owner.rank,
    logged_params: ["id"],
  }

  // Check the settings first, since opening the data may upgrade it, and that can't be undone.
  http_config.validate(host)
  with saved_state.Store = database.open() {
    members.add_admin_from_env("OWNER_NAME", "OWNER_PASSWORD", database, Role.owner.rank)
    cores.each(config.core_count(port), _ => {
      http.serve(
        host,
        port,
        http_config,
        sign_in,
        http.coded_errors,
        add_routes,
        store: database.upkeep(),
      )
    })
  }
}
