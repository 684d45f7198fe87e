// Follows a furniture workshop's order lines through the artisans who work on them at home. Any
// number of copies can share the database. NOTES.md lists the rules that must always hold.

import cores
import keys
import settings
import system
import server/config
import server/db { Db }
import server/http
import ./access
import ./adjustments
import ./artisans
import ./corrections
import ./database
import ./faults
import ./accounts
import ./returns
import ./slips
import ./orders
import ./lines
import ./rules/fault { Fault }
import ./rules/line { Line }
import ./rules/pay { Account }

// Every route but the health check is for the owner alone, wherever it's added.
claim before http.Router.adds(_, route, _) { route.entry is :staff or route.text == "GET /healthz" }

// However much a request holds, it loads and saves a line, an account or a fault only once. Each
// update of a row is slower than the last in the same transaction, and a slow one loses to every
// other write. A handler that isn't listed here can't change them at all.
claim before lines.change(_, changed, _) inside slips.send,
    returns.return_on_slip,
    returns.return_without_slip,
    corrections.correct_slip,
    adjustments.spoil,
    adjustments.correct_spoilage,
    adjustments.restart,
    adjustments.cancel,
    faults.add_fault,
    faults.release {
  lines.change(id: changed) never called
}

claim before accounts.change(_, changed, _) inside accounts.add_advance,
    accounts.add_repayment,
    accounts.add_payment,
    accounts.correct_payment,
    returns.return_on_slip,
    returns.return_without_slip,
    corrections.correct_slip {
  accounts.change(artisan_id: changed) never called
}

claim before faults.change(_, changed, _) inside faults.release,
    adjustments.cancel,
    slips.send_for_repair,
    returns.return_on_slip,
    returns.return_without_slip,
    corrections.correct_slip {
  faults.change(id: changed) never called
}

// Only a slip's correction lowers earnings or undoes an acceptance. It does each at most once, for
// just the pieces that it has taken off the slip, and at that slip's rate and stage.
claim before Account.correct_earning(_, rate, pieces) inside corrections.correct_slip {
  Account.correct_earning never called
    and last slips.correct(correction: pieces) returned slip
    and slip.batch.rate == rate
}

claim before Line.correct(_, stage, pieces) inside corrections.correct_slip {
  Line.correct never called
    and last slips.correct(correction: pieces) returned slip
    and slip.batch.stage == stage
    and slip.fault_id is none
}

claim before Fault.correct(_, pieces) inside corrections.correct_slip {
  Fault.correct never called
    and last slips.correct(correction: pieces) returned slip
    and slip.fault_id is not none
}

claim before Line.correct_repair(_, _, pieces) inside corrections.correct_slip {
  Line.correct_repair never called and Fault.correct(correction: pieces) returned _
}

// Pieces leave repair only by a return, or by a release or a cancellation that their fault has
// allowed.
claim before Line.release(_, _, released) inside faults.release {
  Line.release never called and Fault.release(pieces: released) returned _
}

claim before Line.cancel_faulty(_, _, canceled) inside adjustments.cancel {
  Line.cancel_faulty never called and Fault.cancel(pieces: canceled) returned _
}

claim before Line.receive_repair(_, _, _) inside returns.return_on_slip,
  returns.return_without_slip { faults.change returned _ }

// Only a request to cancel pieces can do that, and it does so once.
claim before Line.cancel(_, _) inside adjustments.cancel { Line.cancel never called }
claim before Fault.cancel(_, _) inside adjustments.cancel { Fault.cancel never called }

// Only a request to correct spoilage can lower it, and it does so once.
claim before Line.correct_spoilage(_, _, _) inside adjustments.correct_spoilage {
  Line.correct_spoilage never called
}

fn add_routes(edit router: http.Router<Text>) {
  artisans.add_routes(edit router)
  orders.add_routes(edit router)
  slips.add_routes(edit router)
  returns.add_routes(edit router)
  corrections.add_routes(edit router)
  accounts.add_routes(edit router)
  adjustments.add_routes(edit router)
  faults.add_routes(edit router)
  router.health("/healthz", () => true)
}

// HOSTS lists the names that the server answers to, and DATABASE_URL names the database.
fn main() {
  system.private_file_modes()  // so that this machine's other users can't read what it saves
  host = settings.host("HOST") else "127.0.0.1"
  port = settings.port("PORT") else 8080
  owner_token = Keys.get("OWNER_TOKEN") else fail config.invalid("OWNER_TOKEN", "it isn't set")
  if not keys.has_min_size(owner_token, 16) {
    fail config.invalid("OWNER_TOKEN", "it's under 16 bytes, so it could be guessed")
  }

  http_config = http.Config { max_body: 65_536, staff_role: access.owner_role }

  // Check the settings first, since a migration can't be undone.
  http_config.validate(host)

  // Transactions behave as if they ran one at a time, across all copies of the server. So what a
  // handler has checked is still true when it commits.
  var opened = db.open_from_settings(db.all_serializable())
  opened.migrate<database.Migrations>()

  // Up to four cores serve requests. They share what's created above, and the database's
  // connections. Each has its own copy of anything that's created inside this call.
  cores.each(config.core_count(port), _ => {
    with Db = opened {
      http.serve(
        host,
        port,
        http_config,
        request => access.sign_in(request, owner_token),
        http.json_errors,
        add_routes,
      )
    }
  })
}
