// Traces water and salt through a gas field's ponds, and plans pumping ahead of a storm. Any number
// of copies can share the database. NOTES.md lists the rules that must always hold.

import cores
import error
import keys
import settings
import system
import server/config
import server/db { Db, Tx }
import server/http
import ./access { Role }
import ./accounts
import ./database
import ./plans
import ./records
import ./replay
import ./reports
import ./site_routes

fn add_routes(edit router: http.Router<Text>) {
  accounts.add_routes(edit router)
  site_routes.add_routes(edit router)
  records.add_routes(edit router)
  reports.add_routes(edit router)
  plans.add_routes(edit router)
  router.health("/healthz", () => true)
}

// A migration may have deleted the checkpoints, and no request has the time to replay a long
// history. Each is saved by itself, so a start that's cut short goes on from where it was.
fn restore_checkpoints() {
  loop {
    added = db.transaction(tx => {
      turn = access.wait_for_turn_as_server(edit tx)
      replay.add_checkpoint(edit tx, turn)
    }) catch error.Error { status: 422, .. } {
      // Older arithmetic may have counted less. The server has to start for anyone to mend that.
      Log.line("the records come to more than the books can count, so void the one that's wrong")
      return
    }

    if not added { return }
  }
}

// HOSTS lists the names that the server answers to, and DATABASE_URL names the database.
fn main() {
  system.private_file_modes()  // so that this machine's other users can't read what it saves
  host = settings.host("HOST") else "127.0.0.1"
  port = settings.port("PORT") else 8080
  admin_token = Keys.get("ADMIN_TOKEN") else fail config.invalid("ADMIN_TOKEN", "it isn't set")
  if not keys.has_min_size(admin_token, 16) {
    fail config.invalid("ADMIN_TOKEN", "it's under 16 bytes, so it could be guessed")
  }

  http_config = http.Config { max_body: 65_536, staff_role: Int(Role.admin) }

  // Check the settings first, since a migration can't be undone.
  http_config.validate(host)

  // Every new record reads the latest ones, so serializable transactions would keep conflicting.
  // They wait for a lock instead, in access.wait_for_turn.
  var opened = db.open_from_settings(db.all_read_committed())
  opened.migrate<database.Migrations>()
  with Db = opened { restore_checkpoints() }

  // Up to four cores serve requests. They share what's created above, and the database's
  // connections. Each has its own copy of anything that's created inside this call.
  cores.each(config.core_count(port), _ => {
    with Db = opened {
      http.serve(
        host,
        port,
        http_config,
        request => access.sign_in(request, admin_token),
        http.json_errors,
        add_routes,
      )
    }
  })
}
