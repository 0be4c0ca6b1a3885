// A service that packs a household's permissions into each appliance's access table, and hands the
// appliance one safe edit at a time. NOTES.md lists what must never happen, and README.md says what
// stops each of those things.

import cores
import settings
import system
import server/auth
import server/config
import server/http
import server/members
import server/private_rows
import server/saved_state
import ./access
import ./accounts
import ./appliance
import ./appliance_routes
import ./due_job
import ./exposed_keys
import ./grant_routes
import ./invitations
import ./memory
import ./owner_routes
import ./privacy
import ./rows
import ./state { database }
import ./sync_route
import ./upgrade
import ./views

// allow(unread): so that a release proves it.
import ./following_a_way

// allow(unread): the same.
import ./real_table

// allow(unread): the same.
import ./set_back

// Nothing else looks inside an appliance's row.
claim never uses private_rows.read_as except [
  access.viewed,
  access.owned,
  access.owned_as_viewed,
  access.save_owned,
  invitations.accept,
  access.sync,
  due_job.catch_up,
  upgrade.with_exposed_keys,
  upgrade.end_exposed_key,
  state.State.rules,
]

// Nothing else replaces one.
claim never uses rows.save except [
  access.save_owned,
  invitations.accept,
  access.sync,
  due_job.catch_up,
  upgrade.end_exposed_key,
]

// An owner's change starts from the record, brought up to that change's time.
claim before access.save_owned(_, _, id, _) inside http.run_route {
  access.owned(id: id) returned _ or access.owned_as_viewed(id: id) returned _
}

// Nothing else takes an edit or confirms one.
claim never uses appliance.Appliance.sync except [access.sync]

// Nothing else leaves an appliance in need of a key.
claim never uses appliance.Appliance.end_key except [exposed_keys.end_if_any]

// In any route, each step of taking access away is let through when memory is full.
claim before appliance.Appliance.withdraw(_, _, _) inside http.run_route {
  saved_state.Tx.allow_when_full called
}

claim before appliance.Appliance.replace_key(_, _) inside http.run_route {
  saved_state.Tx.allow_when_full called
}

claim before appliance.Appliance.sync(_, _, _) inside http.run_route {
  saved_state.Tx.allow_when_full called
}

// So is making an end sooner, as the one route that moves an end claims.
claim never uses appliance.Appliance.move_end except [grant_routes.move_end]

// Nothing is created unless that leaves room for those steps, as `write_addition` claims of itself.
claim before http.Created.new(_) inside memory.write_addition { memory.Gauge.read returned _ }

claim before members.sign_up_by_name(_, _) inside http.run_route {
  memory.Gauge.refuse_if_full returned _
}

// Whatever a route shows of an appliance, that request has read as an owner, or is saving, or has
// forecast from what it read.
claim before views.of_appliance(id, shown) inside http.run_route {
  access.viewed(id: id) returned shown
    or access.save_owned(id: id) returned shown
    or access.register(id: id, appliance: shown) called
}

claim before views.of_live_grant(shown, _) inside http.run_route {
  access.viewed returned shown
    or access.save_owned returned shown
    or invitations.accept returned shown
    or access.register(appliance: shown) called
    or appliance.Appliance.forecast returned shown
}

claim before appliance.Appliance.forecast(seen, _) inside http.run_route {
  access.viewed returned seen
}

fn add_routes(edit router: http.Router<Text>) {
  accounts.add_routes(edit router)
  appliance_routes.add_routes(edit router)
  grant_routes.add_routes(edit router)
  owner_routes.add_routes(edit router)
  sync_route.add_routes(edit router)
  router.health("/healthz", () => true)
  router.background(() => due_job.run())
}

fn sign_in(request: http.SignInRequest) -> auth.SignIn<Text> {
  members.identify_caller(request, database.members())
}

// HOSTS lists the names that the server answers to, and DATA is the folder for its data.
fn main() {
  system.private_file_modes()  // so that this machine's other users can't read what it saves
  host = settings.host("HOST") else "127.0.0.1"
  port = settings.port("PORT") else 8080

  http_config = http.Config {
    max_body: 65_536,
    // Other writers wait while a table is packed, so nobody gets to queue many.
    calls_per_tenant: 8,
    logged_params: ["id"],  // The log shows each write's :id, so it mustn't be a secret.
  }

  // Check the settings first, since opening the data may upgrade it, and that can't be undone.
  http_config.validate(host)
  with saved_state.Store = database.open() {
    upgrade.end_exposed_keys()
    cores.each(config.core_count(port), _ => {
      http.serve(
        host,
        port,
        http_config,
        sign_in,
        http.coded_errors,
        add_routes,
        store: database.upkeep(),
      )
    })
  }
}
