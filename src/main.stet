// Settles volunteers' damage grades, and reports each place as a range of destroyed buildings. Any
// number of copies can share the database. NOTES.md has the rules that must always hold.

import cores
import keys
import settings
import system
import server/config
import server/db { Db }
import server/http
import server/slots { Slots }
import server/tables
import ./access
import ./accounts
import ./database
import ./queue
import ./districts
import ./places
import ./grading
import ./buildings
import ./pictures
import ./registration

// A route that reads or changes everyone's votes would need one of these, so it can't be added
// unnoticed. Of the functions that are let off, only the first two reach votes. One reads them
// without names, and the other ends those that a picture sets aside.
claim never uses tables.OfMember.whole except [
  access.anonymous_votes,
  access.set_aside,
  access.account,
  access.sign_in,
]

claim never uses tables.OfMember.readable_of_members

// Buildings, squares and villages are too many for one request to hold, so they're read by the page
// or in batches. Only the districts, and one building's votes and earlier pictures, are read whole.
claim never uses db.all except [districts.load]
claim never uses db.Tx.all except [grading.votes_on, grading.earlier_of]

// A read of many buildings may be slow, so it waits its turn before it takes a connection.
claim before access.buildings() inside slots.run_when_free { true }

// The harm: a validator gives, replaces or lifts a ruling with another picture in mind. So no route
// reaches the rulings until the picture that it names is found to be the locked building's. A new
// one has to be listed here.
claim before access.rulings_to_give(_) inside grading.give_ruling, grading.lift_ruling {
  any grading.check_picture(_, named) returned _ {
    last db.Tx.find_for_update<buildings.Building> returned found and found?.picture == some(named)
  }
}

fn add_routes(edit router: http.Router<access.Identity>) {
  // Each write sets something to a value or has a code, so a client can send it again without a
  // key.
  router.ignore_idempotency_keys()
  accounts.add_routes(edit router)
  registration.add_routes(edit router)
  buildings.add_routes(edit router)
  grading.add_routes(edit router)
  pictures.add_routes(edit router)
  places.add_routes(edit router)
  districts.add_routes(edit router)
  queue.add_routes(edit router)
  router.health("/healthz", () => true)
}

// HOSTS lists the names that the server answers to, and DATABASE_URL names the database.
fn main() {
  system.private_file_modes()  // so that this machine's other users can't read what it saves
  host = settings.host("HOST") else "127.0.0.1"
  port = settings.port("PORT") else 8080
  admin_token = Keys.get("ADMIN_TOKEN") else fail config.invalid("ADMIN_TOKEN", "it isn't set")
  if not keys.has_min_size(admin_token, 16) {
    fail config.invalid("ADMIN_TOKEN", "it's under 16 bytes, so it could be guessed")
  }

  http_config = http.Config { max_body: 65_536, staff_role: access.admin_rank }

  // Check the settings first, since a migration can't be undone.
  http_config.validate(host)

  // A crowd works on the same few buildings, so writers wait for a row's lock. Serializable
  // transactions would keep undoing one another.
  var opened = db.open_from_settings(db.all_read_committed())
  opened.migrate<database.Migrations>()

  // Up to four cores serve requests. They share what's created above, and the database's
  // connections. Each has its own copy of anything that's created inside this call.
  with Slots = slots.SlotTable.new() {
    cores.each(config.core_count(port), _ => {
      with Db = opened {
        http.serve(
          host,
          port,
          http_config,
          request => access.sign_in(request, admin_token),
          http.json_errors,
          add_routes,
        )
      }
    })
  }
}
