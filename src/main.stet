// The claim desk: condition records for household moves, and the claims that are valued from them.
//
// What must never happen (NOTES.md), and what stops it:
// - A countersigned record changes or is replaced, or someone signs for the customer:
//   `State.rules`.
// - A refusal is lost, or someone who isn't an adjuster corrects a record: `State.rules`, and the
//   claims on `Record`. That goes for its weights too.
// - A condition is said to be carried over, but isn't the previous record's: `State.rules`.
// - A carried condition earns more or less than if it were written out: the proof in evidence.stet.
// - A ruling, or a record of what changed, drops a mark by accident: the claims in record.stet.
// - A crew withdraws an adjuster's record: `State.rules`.
// - Once the goods have moved on, a disputed pickup is withdrawn, the crew withdraws any disputed
//   record, or an item or a value is added: `State.rules`.
// - Old damage or an item that was already ruined is paid for, or an item earns more than its
//   cover: the claims in valuation.stet.
// - A saved claim has other figures than its records, findings and plan give: `State.rules`.
// - The deductible comes off twice: the claims on `Ledger`.
// - The same damage is paid for twice: the claims on `Ledger`, and `State.rules` for a new claim.
// - The plan or a declared value isn't the customer's, or changes after pickup: `State.rules`.
// - An item that was picked up is taken off the move: `State.rules`.
// - A customer reaches another's move: the claim below, those on `Viewer.open`, and privacy.stet.
// - A claim is decided by someone who isn't an adjuster, or decided again: `State.rules`.
// - Someone reports for the customer, a finding isn't an adjuster's, or either changes:
//   `State.rules`.
// - A report earns something by itself, or a finding lowers a claim: the claims in report.stet.
// - A ruling, a withdrawal, a report, a finding, a claim or a decision is misdated: `State.rules`.
// - A write ignores a field that it was sent: `NoBody`, and the test of every route beside it.

import cores
import settings
import system
import server/config
import server/http
import server/private_rows
import server/saved_state
import ./access
import ./privacy
import ./routes/claims
import ./routes/disputes
import ./routes/inspections
import ./routes/inventory
import ./routes/moves
import ./routes/people
import ./routes/plans
import ./routes/records
import ./routes/reports
import ./routes/reviews
import ./routes/signing
import ./state { database }

// A move's rows can only be read by someone whom `Viewer.open` lets in, and by the rules.
claim never uses private_rows.read_as except [access.Viewer.open, state.State.rules]

fn add_routes(edit router: http.Router<Text>) {
  people.add_routes(edit router)
  plans.add_routes(edit router)
  moves.add_routes(edit router)

  // These may read, write or send something about every item in a move.
  router.with(http.Options { cpu: 2s }, whole_move => {
    signing.add_routes(edit whole_move)
    reports.add_routes(edit whole_move)
    inspections.add_routes(edit whole_move)
    claims.add_routes(edit whole_move)
    reviews.add_routes(edit whole_move)

    whole_move.with(http.Options { max_body: 8 << 20 }, large_body => {
      inventory.add_routes(edit large_body)
    })

    // Every item, with all 57 marks and the longest remark, comes to 12 MB.
    whole_move.with(http.Options { max_body: 16 << 20 }, all_conditions => {
      records.add_routes(edit all_conditions)
      disputes.add_routes(edit all_conditions)
    })
  })

  router.health("/healthz", () => true)
}

fn main() {
  system.private_file_modes()  // so that this machine's other users can't read what it saves
  host = settings.host("HOST") else "127.0.0.1"
  port = settings.port("PORT") else 8080
  office_tokens = config.tokens_from_env("OFFICE_TOKENS")
  http_config = http.Config { max_body: 65_536, logged_params: ["id"] }

  // Check the settings first, since opening the data may upgrade it, and that can't be undone.
  http_config.validate(host)
  with saved_state.Store = database.open() {
    cores.each(config.core_count(port), _ => {
      http.serve(
        host,
        port,
        http_config,
        request => access.sign_in(request, office_tokens),
        http.coded_errors,
        add_routes,
        store: database.upkeep(),
      )
    })
  }
}
