// What the server saves, and the rules that every change has to follow. Rows are held in memory,
// and each change is synced to a log on disk before the reply is sent.
import server/members
import server/private_rows { Private }
import server/saved_state
import server/store { InMemory, Table }
import ./hold_rule { is_released }
import ./records {
  Clearance, Destruction, DestructionIndexes, Hive, HiveIndexes, Inspection, InspectionIndexes,
  InspectionNote, Move, MoveIndexes, Suspicion, Truck, TruckIndexes, UserName,
}
import ./release_proof { has_distinct_ids }
import ./roles { Role }
import ./rules

// The tables that decide which hives are held.
pub data Ledger {
  moves: Table<Text, Move, InMemory, MoveIndexes> = Table(),
  suspicions: Table<Text, Suspicion> = Table(),

  // The key is a `ClearingKey`, which is spelled out here as it is in saved/.
  clearances: Table<(Text, Text), Clearance> = Table(),
  destructions: Table<Text, Destruction, InMemory, DestructionIndexes> = Table(),
}

pub Ledger is store.Tables

pub type State {
  pub names: Table<Text, UserName> = Table(),  // by account id
  pub hives: Table<Text, Hive, InMemory, HiveIndexes> = Table(),
  pub ledger: Ledger = Ledger {},
  pub trucks: Table<Text, Truck, InMemory, TruckIndexes> = Table(),
  pub inspections: Table<Text, Inspection, InMemory, InspectionIndexes> = Table(),
  pub notes: Table<Text, Private<InspectionNote>> = Table(),  // by inspection id
}

pub State is store.Tables

pub const database = saved_state.Database<State>.new()

// Users sign in with an email address that they've shown is theirs. Their session is in a cookie.
pub const store_options: saved_state.Options = saved_state.Options {
  members: members.Options {
    token_transport: :cookie,
    names: :confirmed_emails,
    // This lets one beekeeper remove another who has left.
    top_role: Role.beekeeper.rank(),
  },
}

pub State is saved_state.Stored {
  keeps_members = true
  keeps_jobs = true
  staff_role = Role.beekeeper.rank()

  // This runs after every change, and if a rule is broken, nothing is saved. `stet prove` also
  // shows that no mutation can break those that have a `proved require`.
  fn rules(before: State, after: State, edit tx: saved_state.Tx) {
    State { names, hives, ledger, trucks, inspections, notes } = after
    Ledger { moves, suspicions, clearances, destructions } = ledger
    is_beekeeper = roles.is_beekeeper(tx.role)

    is_own_name = names.all_changes(before.names, (id, _, _) => id == tx.user_id)
    tx.guard_rule("only the beekeeper can set someone else's name", is_beekeeper or is_own_name)

    hives_stay = hives.all_changes(before.hives, (_, was, now) => rules.is_fair_hive(was, now, tx))
    kept_hives =
      tx.keeps_rule("a hive is never removed, and only the beekeeper edits one", hives_stay)
    proved require kept_hives

    go_by_truck = hives.all_changes(before.hives, (id, was, now) => {
      was is none or was?.yard == now?.yard or rules.is_leaving(before, after, id)
    })

    tx.guard_rule("the crew moves a hive only by truck", is_beekeeper or go_by_truck)
    tx.guard_rule("no new tag or yard has a hidden difference", rules.makes_no_twin(before, after))

    moves_stay =
      moves.all_changes(before.ledger.moves, (_, was, now) => rules.is_fair_move(was, now, tx))
    kept_moves = tx.keeps_rule("a move is signed, and can only be struck out", moves_stay)
    proved require kept_moves

    kept_versions = tx.keeps_rule(
      "a corrected move gives way to a new version of itself",
      rules.replaces_moves_fairly(before.ledger, ledger),
    )
    proved require kept_versions

    are_her_inspections = inspections.all_changes(before.inspections, (_, was, now) => {
      is_beekeeper and rules.is_fair_inspection(was, now, tx)
    })

    are_her_notes = notes.all_changes(before.notes, (_, was, _) => is_beekeeper and was is none)
    kept_inspections =
      tx.keeps_rule("only the beekeeper records inspections", are_her_inspections and are_her_notes)
    proved require kept_inspections

    are_her_suspicions = suspicions.all_changes(before.ledger.suspicions, (_, was, now) => {
      is_beekeeper and rules.is_fair_suspicion(was, now, tx)
    })

    kept_suspicions =
      tx.keeps_rule("only the beekeeper raises or withdraws a suspicion", are_her_suspicions)
    proved require kept_suspicions

    are_her_clearances = clearances.all_changes(before.ledger.clearances, (_, was, now) => {
      is_beekeeper and rules.is_fair_clearance(was, now, tx)
    })

    kept_clearances = tx.keeps_rule("only the beekeeper clears a hive", are_her_clearances)
    proved require kept_clearances

    are_her_destructions = destructions.all_changes(before.ledger.destructions, (_, was, now) => {
      is_beekeeper and rules.is_fair_destruction(was, now, tx)
    })

    kept_destructions =
      tx.keeps_rule("only the beekeeper records or strikes out a destruction", are_her_destructions)
    proved require kept_destructions

    kept_order = tx.keeps_rule(
      "no move goes into a hive after its destruction",
      rules.fills_no_destroyed_hive(before.ledger, ledger),
    )
    proved require kept_order

    answered = rules.answered_holds(before.ledger, ledger)
    kept_answers = tx.keeps_rule(
      "a clearing answers a hold on the hive that it names",
      rules.clearances_answer_holds(before.ledger, ledger, answered),
    )
    proved require kept_answers

    proof release_proof.spared_chains_release_nothing(before.ledger, ledger)
    kept_holds = tx.keeps_rule(
      "the crew can't release a hive by striking out or correcting a move",
      is_beekeeper or not rules.strike_or_correction_releases(before.ledger, ledger),
    )
    proved require kept_holds

    // Nor can they in any other way.
    proved require is_beekeeper
      or tx.skips_proof
      or every hive: Text { not is_released(before.ledger, ledger, hive) }

    frees_no_other = not rules.clearing_releases_another(before.ledger, ledger, answered)
    tx.guard_rule("a clearing releases no hive that it doesn't name", frees_no_other)
    if not tx.skips_proof {
      proved require if has_distinct_ids(before.ledger) { frees_no_other }
    }

    loads_are_free = trucks.all_changes(before.trucks, (_, was, now) => {
      rules.loads_no_held_hive(was, now, ledger)
    })

    kept_loads = tx.keeps_rule("a held hive is never loaded", loads_are_free)
    proved require kept_loads

    kept_cargo = tx.keeps_rule(
      "a destroyed hive is never on a waiting truck",
      rules.keeps_destroyed_hives_off(before, after),
    )
    proved require kept_cargo

    trips_are_free = trucks.all_changes(before.trucks, (_, _, now) => {
      rules.leaves_with_no_held_hive(now, ledger)
    })

    kept_trips = tx.keeps_rule("a truck never leaves with a held hive", trips_are_free)
    proved require kept_trips

    were_waiting = trucks.all_old_rows(before.trucks, truck => truck.departure is none)
    kept_departures = tx.keeps_rule("a truck that has left never changes", were_waiting)
    proved require kept_departures

    are_signed =
      trucks.all_changes(before.trucks, (_, was, now) => rules.is_truck_signed(was, now, tx))
    kept_signatures = tx.keeps_rule("nobody loads or sends a truck in another's name", are_signed)
    proved require kept_signatures
  }

  fn invariants(before: State, after: State, edit checks: saved_state.Checks) {
    (hives, was, now) = (after.hives, before.ledger, after.ledger)
    hives_exist = now.moves.all_new_values(was.moves, it => it.from, id => hives.has(id))
      and now.moves.all_new_values(was.moves, it => it.to, id => hives.has(id))
      and now.suspicions.all_new_values(was.suspicions, it => it.hive, id => hives.has(id))
      and now.clearances.all_new_values(was.clearances, it => it.hive, id => hives.has(id))
      and now.destructions.all_new_values(was.destructions, it => it.hive, id => hives.has(id))
      and after.inspections.all_new_values(before.inspections, it => it.hive, id => hives.has(id))
    checks.guard_rule("every entry is about a hive that exists", hives_exist)

    // The proof that a clearing releases no other hive rests on this. `tx.new_id` never repeats
    // itself, but a proof doesn't know that.
    checks.guard_rule("no move has a suspicion's id", rules.ids_differ(now))
  }
}
