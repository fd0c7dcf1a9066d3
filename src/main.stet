// The claim desk: condition records for household moves, and the claims that are valued from them.
//
// What enforces each of the numbered rules in NOTES.md. The files in rules/ have the conditions of
// `State.rules`, which every change has to pass.
// - 1: the claim below, those on `Viewer.open`, and privacy.stet.
// - 2 and 3: rules/moves.stet, and for the values that a claim uses, rules/claims.stet.
// - 4: rules/records.stet, and the proof in evidence.stet.
// - 5: the claims in record.stet.
// - 6 to 8: rules/records.stet, and the claims on `Record`.
// - 9: rules/reports.stet, and the claims in report.stet.
// - 10: the claims in valuation.stet.
// - 11: rules/claims.stet.
// - 12: rules/claims.stet, and the claims in ledger.stet and valuation.stet.
// - 13: the claims on `Ledger`.
// - 14: rules/claims.stet.
// - 15: rules/records.stet, rules/reports.stet and rules/claims.stet.
// - 16: `NoBody`, and the test of every route beside it.

import cores
import settings
import system
import server/config
import server/http
import server/private_rows
import server/saved_state
import ./access
import ./privacy
import ./routes/claims
import ./routes/disputes
import ./routes/inspections
import ./routes/inventory
import ./routes/moves
import ./routes/people
import ./routes/plans
import ./routes/records
import ./routes/reports
import ./routes/reviews
import ./routes/signing
import ./state { database }

// A move's rows can only be read by someone whom `Viewer.open` lets in, and by the rules.
claim never uses private_rows.read_as except [access.Viewer.open, state.State.rules]

fn add_routes(edit router: http.Router<Text>) {
  people.add_routes(edit router)
  plans.add_routes(edit router)
  moves.add_routes(edit router)

  // These may read, write or send something about every item in a move.
  router.with(http.Options { cpu: 2s }, whole_move => {
    signing.add_routes(edit whole_move)
    reports.add_routes(edit whole_move)
    inspections.add_routes(edit whole_move)
    claims.add_routes(edit whole_move)
    reviews.add_routes(edit whole_move)

    whole_move.with(http.Options { max_body: 8 << 20 }, large_body => {
      inventory.add_routes(edit large_body)
    })

    // Every item, with all 57 marks and the longest remark, comes to 12 MB.
    whole_move.with(http.Options { max_body: 16 << 20 }, all_conditions => {
      records.add_routes(edit all_conditions)
      disputes.add_routes(edit all_conditions)
    })
  })

  router.health("/healthz", () => true)
}

fn main() {
  system.private_file_modes()  // so that this machine's other users can't read what it saves
  host = settings.host("HOST") else "127.0.0.1"
  port = settings.port("PORT") else 8080
  office_tokens = config.tokens_from_env("OFFICE_TOKENS")
  http_config = http.Config { max_body: 65_536, logged_params: ["id"] }

  // Check the settings first, since opening the data may upgrade it, and that can't be undone.
  http_config.validate(host)
  with saved_state.Store = database.open() {
    cores.each(config.core_count(port), _ => {
      http.serve(
        host,
        port,
        http_config,
        request => access.sign_in(request, office_tokens),
        http.coded_errors,
        add_routes,
        store: database.upkeep(),
      )
    })
  }
}
