// Shares each tip among the people who were working when its order was made. Any number of copies
// can share the database. database.stet has the tables, and access.stet says who may do what.

import cores
import keys
import settings
import system
import server/config
import server/db { Db }
import server/http
import ./access { Access, Identity }
import ./accounts
import ./agreements
import ./api
import ./assignments
import ./clock_outs
import ./corrections
import ./database
import ./history
import ./moves
import ./pay_runs
import ./payouts
import ./payslips
import ./places
import ./previews
import ./queries
import ./statements
import ./supplies
import ./tips

// Only these handlers work out shares. The first shows the caller's own, the second shows only the
// pool, and the rest take a Manager.
claim never uses access.tips_during except [
  statements.show_own,
  payouts.show_pool,
  statements.show_to_manager,
  payouts.show_payouts,
  previews.show_preview,
  pay_runs.show_preview,
  pay_runs.add_run,
]

// No route records a clock-out that's more than a day ahead of the server's clock.
claim before history.record(_, _, job, reason) {
  if reason is :clocked_out {
    any Clock.now() returned now { job.ends_at is some(end) and end <= now + 24h }
  }
}

fn add_routes(edit router: http.Router<Identity>) {
  accounts.add_routes(edit router)
  places.add_routes(edit router)
  supplies.add_routes(edit router)
  agreements.add_routes(edit router)
  assignments.add_routes(edit router)
  moves.add_routes(edit router)
  clock_outs.add_routes(edit router)
  history.add_routes(edit router)
  tips.add_routes(edit router)
  corrections.add_routes(edit router)
  payslips.add_routes(edit router)
  router.health("/healthz", () => true)

  // A report may cover several seasons.
  router.with(http.Options { time_limit: 2m }, reports => {
    statements.add_routes(edit reports)
    payouts.add_routes(edit reports)
    previews.add_routes(edit reports)
    pay_runs.add_routes(edit reports)
  })
}

// HOSTS lists the names that the server answers to, and DATABASE_URL names the database.
pub fn main() {
  system.private_file_modes()  // so that this machine's other users can't read what it saves
  host = settings.host("HOST") else "127.0.0.1"
  port = settings.port("PORT") else 8080
  admin_token = Keys.get("ADMIN_TOKEN") else fail config.invalid("ADMIN_TOKEN", "it isn't set")
  if not keys.has_min_size(admin_token, 16) {
    fail config.invalid("ADMIN_TOKEN", "it's under 16 bytes, so it could be guessed")
  }

  http_config = http.Config { max_body: 65_536, staff_role: Int(Access.manager) }

  // Check the settings first, since a migration can't be undone.
  http_config.validate(host)

  // Most tips arrive in the same few minutes, and at this level they never make each other retry.
  // A handler that changes a row by what it has read must lock that row first.
  var opened = db.open_from_settings(db.all_read_committed())
  opened.migrate<database.Migrations>()

  // Up to four cores serve requests. They share what's created above, and the database's
  // connections. Each has its own copy of anything that's created inside this call
  // (`stet doc SERVICE.cores`).
  cores.each(config.core_count(port), _ => {
    with Db = opened {
      http.serve(
        host,
        port,
        http_config,
        request => access.sign_in(request, admin_token),
        api.error_reply,
        add_routes,
        order: queries.KnownNamesOnly {},
      )
    }
  })
}
