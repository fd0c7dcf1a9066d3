// The stored data, and the rules that every change to it has to pass.
part rules/moves, rules/records, rules/reports, rules/claims, rules/valid

import error
import server/private_rows { Private }
import server/saved_state { Tx }
import server/store
import ./item { Item, ItemNumber }
import ./journey { Place }
import ./ledger { Claim, ClaimLine, Ledger }
import ./move { Move }
import ./person { Person, Role, Signature, Statement }
import ./record { Entry, Record }
import ./report { Observation, Report }
import ./terms { Amount, Plan, Terms }
import ./valuation { Valuation }

pub data PersonIndexes { token_hash: store.Index<Text> }

pub PersonIndexes is store.Indexes<Text, Person> {
  fn add_keys(edit self, _id: Text, person: Person) {
    if person.token_hash is some(hash) { @token_hash.add_unique(hash) }
  }
}

pub data MoveIndexes { customer: store.Index<Text> }

pub MoveIndexes is store.Indexes<Text, Private<Move>> {
  fn add_keys(edit self, _id: Text, stored: Private<Move>) { @customer.add(stored.owner) }
}

pub data RecordIndexes { disputed_from: store.Index<Moment> }

pub RecordIndexes is store.Indexes<(Text, Int), Private<Record>> {
  fn add_keys(edit self, _key: (Text, Int), stored: Private<Record>) {
    if stored.read_for_index(@disputed_from).disputed_from() is some(from) {
      @disputed_from.add(from)
    }
  }
}

// `item` is a move's id and an item's number.
pub data ReportIndexes { item: store.Index<(Text, Int)>, open_since: store.Index<Moment> }

pub ReportIndexes is store.Indexes<(Text, Int), Private<Report>> {
  fn add_keys(edit self, key: (Text, Int), stored: Private<Report>) {
    @item.add((key.0, stored.read_for_index(@item).item))
    report = stored.read_for_index(@open_since)
    if report.finding is none { @open_since.add(report.reported.at) }
  }
}

pub data LedgerIndexes { pending_since: store.Index<Moment> }

pub LedgerIndexes is store.Indexes<Text, Private<Ledger>> {
  fn add_keys(edit self, _id: Text, stored: Private<Ledger>) {
    claims = stored.read_for_index(@pending_since).claims
    if claims.first_where(one => one.decision is none) is some(oldest) {
      @pending_since.add(oldest.filed.at)
    }
  }
}

// The owner of a `Private` row is the customer whose move it's about.
pub type State {
  pub people: store.Table<Text, Person, store.InMemory, PersonIndexes> = store.Table(),
  pub plans: store.Table<Text, Plan> = store.Table(),
  pub moves: store.Table<Text, Private<Move>, store.InMemory, MoveIndexes> = store.Table(),
  // A record's key is its move's id and its number.
  pub records: store.Table<(Text, Int), Private<Record>, store.InMemory, RecordIndexes> =
    store.Table(),
  // A report's key is its move's id and its number.
  pub reports: store.Table<(Text, Int), Private<Report>, store.InMemory, ReportIndexes> =
    store.Table(),
  // A ledger's key is its move's id.
  pub ledgers: store.Table<Text, Private<Ledger>, store.InMemory, LedgerIndexes> = store.Table(),
}

pub State is store.Tables

pub const database = saved_state.Database<State>.new()

pub fn State.token_holder(self, token_hash: Str) -> (Text, Person)? {
  @people.find(it => it.token_hash, token_hash)
}

pub State is saved_state.Stored {
  // Stops a request whose token was revoked after it had signed in.
  fn check_caller(self, user: saved_state.AppUser, _now: Moment) {
    hash = user.key_hash else return
    if @token_holder(hash) is none { fail error.new(401, code: "token_revoked") }
  }

  // Each rule's condition is in rules/, and is `inline` so that the proofs can see inside it.
  fn rules(before: State, after: State, edit tx: Tx) {
    // A new table won't compile until it's listed here.
    State { people, plans, moves: _, records: _, reports: _, ledgers: _ } = after

    by_office = people.all_changes(before.people, (_, _, _) => tx.role == Role.office.number)
      and plans.all_changes(before.plans, (_, _, _) => tx.role == Role.office.number)
    kept_by_office = tx.keeps_rule("only the office changes people and plans", by_office)
    proved require kept_by_office

    kept_booked_by_office =
      tx.keeps_rule("only the office books a move", booked_by_office(before, after, tx))
    proved require kept_booked_by_office

    kept_same_customer = tx.keeps_rule(
      "a move is never removed, or given to another customer",
      same_customer(before, after),
    )
    proved require kept_same_customer

    kept_rows_are_customers = tx.keeps_rule(
      "a move's records, reports and claims are its customer's",
      rows_are_customers(before, after),
    )
    proved require kept_rows_are_customers

    kept_chosen_by_customer = tx.keeps_rule(
      "only its customer chooses a move's plan and values",
      chosen_by_customer(before, after, tx),
    )
    proved require kept_chosen_by_customer

    kept_plan_is_on_offer =
      tx.keeps_rule("a chosen plan is one that's on offer", plan_is_on_offer(before, after))
    proved require kept_plan_is_on_offer

    kept_plan_is_fixed =
      tx.keeps_rule("the plan never changes after pickup", plan_is_fixed(before, after))
    proved require kept_plan_is_fixed

    kept_values_are_fixed =
      tx.keeps_rule("a declared value never changes after pickup", values_are_fixed(before, after))
    proved require kept_values_are_fixed

    kept_inventory_is_fixed = tx.keeps_rule(
      "the inventory never changes while a record stands",
      inventory_is_fixed(before, after),
    )
    proved require kept_inventory_is_fixed

    kept_nothing_is_added_late = tx.keeps_rule(
      "no item or value is added once the goods have moved on",
      nothing_is_added_late(before, after),
    )
    proved require kept_nothing_is_added_late

    kept_listed_by_crew = tx.keeps_rule(
      "only the crew lists or removes an item, and nobody renames or reweighs one",
      listed_by_crew(before, after, tx),
    )
    proved require kept_listed_by_crew

    kept_recorded_items_stay = tx.keeps_rule(
      "an item that's on any record stays on the inventory",
      recorded_items_stay(before, after),
    )
    proved require kept_recorded_items_stay

    kept_closed_is_fixed =
      tx.keeps_rule("a closed record never changes", closed_is_fixed(before, after))
    proved require kept_closed_is_fixed

    kept_entries_are_fixed = tx.keeps_rule(
      "what a record's author wrote is never edited or removed",
      entries_are_fixed(before, after),
    )
    proved require kept_entries_are_fixed

    kept_signed_by_customer = tx.keeps_rule(
      "only its customer countersigns a record",
      signed_by_customer(before, after, tx),
    )
    proved require kept_signed_by_customer

    kept_refused_by_customer = tx.keeps_rule(
      "only its customer refuses a record, and the refusal stays on file",
      refused_by_customer(before, after, tx),
    )
    proved require kept_refused_by_customer

    kept_ruled_by_adjuster = tx.keeps_rule(
      "only an adjuster rules on a record, and only on a disputed one",
      ruled_by_adjuster(before, after, tx),
    )
    proved require kept_ruled_by_adjuster

    kept_recorded_in_own_name = tx.keeps_rule(
      "only the crew or an adjuster makes a record, in their own name",
      recorded_in_own_name(before, after, tx),
    )
    proved require kept_recorded_in_own_name

    kept_withdrawn_by_right_role = tx.keeps_rule(
      "only its own role withdraws a record, or an adjuster a disputed one that isn't a pickup",
      withdrawn_by_right_role(before, after, tx),
    )
    proved require kept_withdrawn_by_right_role

    kept_only_latest_is_withdrawn = tx.keeps_rule(
      "only the latest record that stands is withdrawn",
      only_latest_is_withdrawn(before, after),
    )
    proved require kept_only_latest_is_withdrawn

    kept_only_adjuster_withdraws_dispute = tx.keeps_rule(
      "once the goods have moved on, only an adjuster withdraws a disputed record, and no pickup",
      only_adjuster_withdraws_dispute(before, after, tx),
    )
    proved require kept_only_adjuster_withdraws_dispute

    kept_records_list_inventory = tx.keeps_rule(
      "a record lists the move's items, as they were declared",
      records_list_inventory(before, after),
    )
    proved require kept_records_list_inventory

    kept_carried_from_previous = tx.keeps_rule(
      "a carried condition is the one that stands on the previous record",
      carried_from_previous(before, after),
    )
    proved require kept_carried_from_previous

    kept_pickup_is_covered =
      tx.keeps_rule("nothing is picked up without cover", pickup_is_covered(before, after))
    proved require kept_pickup_is_covered

    kept_reports_are_fixed = tx.keeps_rule(
      "what the customer reported is never edited or removed",
      reports_are_fixed(before, after),
    )
    proved require kept_reports_are_fixed

    kept_reported_by_customer = tx.keeps_rule(
      "only its customer reports a move's damage",
      reported_by_customer(before, after, tx),
    )
    proved require kept_reported_by_customer

    kept_found_by_adjuster = tx.keeps_rule(
      "only an adjuster makes a finding, in their own name, and it stands",
      found_by_adjuster(before, after, tx),
    )
    proved require kept_found_by_adjuster

    kept_decisions_stand =
      tx.keeps_rule("a decided claim never changes", decisions_stand(before, after))
    proved require kept_decisions_stand

    kept_filings_are_fixed =
      tx.keeps_rule("a claim's figures never change", filings_are_fixed(before, after))
    proved require kept_filings_are_fixed

    kept_filed_by_customer =
      tx.keeps_rule("only its customer files a move's claims", filed_by_customer(before, after, tx))
    proved require kept_filed_by_customer

    kept_nothing_is_paid_twice = tx.keeps_rule(
      "a new claim has no item that's pending, and takes off what was already allowed",
      nothing_is_paid_twice(before, after),
    )
    proved require kept_nothing_is_paid_twice

    kept_decided_by_adjuster =
      tx.keeps_rule("only an adjuster decides a claim", decided_by_adjuster(before, after, tx))
    proved require kept_decided_by_adjuster

    kept_decided_in_own_name = tx.keeps_rule(
      "a decision names the adjuster who made it",
      decided_in_own_name(before, after, tx),
    )
    proved require kept_decided_in_own_name

    // The proofs of these three depend on rows that the change may not read.
    has_two_ends = one_pickup_and_delivery(before, after)
    tx.guard_rule("a move has one pickup, and nothing is recorded after delivery", has_two_ends)

    has_plans_deductible = plans_deductible(before, after)
    tx.guard_rule("a move's deductible is its plan's", has_plans_deductible)

    is_valued = valued_from_records(before, after)
    tx.guard_rule(
      "a claim is valued from the binding records, the findings and the plan",
      is_valued,
    )

    if not tx.skips_proof {
      proved require if before.is_valid() { has_two_ends }
      proved require if before.is_valid() { has_plans_deductible }
      proved require if before.is_valid() { is_valued }
      proved require if before.is_valid() { after.is_valid() }
    }
  }
}

// This opens any customer's row, so it's only for the rules.
fn contents<T>(stored: Private<T>) -> read T {
  stored.read(private_rows.read_as(stored.owner)) else panic("an owner can read their own row")
}
