// The rules that the database checks today. The migrations also have their older versions, so
// search database.stet for a name from this list to find the SQL that's in force.

import keys
import server/scenarios
import server/test_db
import ./scenes/helpers/setups { test_keys, with_server }

// What "is final" is never changed, and what "is kept" is never deleted. The list leaves out only
// the checks that are written on a column: keys, links to other rows, and the least that a count, a
// rate or an amount can be.
pub type Rule =
  // Lines
  | line_adds_up_with_canceled_faults         // Each piece that was ordered is in just one place.
  | finished_passed_last_stage_less_canceled  // `finished` is what the last stage passed on.
  | restarts_match_adjustments                // `restarted` is the pieces in its restarts.
  | cancellations_match_adjustments           // `canceled` is the pieces in its cancellations.
  | line_terms_are_final                      // These are its order and `ordered`.

  // Stages
  | pieces_move_in_order_less_canceled  // It has just what was passed on or sent back to it.
  | stage_matches_ordinary_slips        // `still_out`, `accepted` and `written_off` are theirs.
  | stage_matches_faults_with_canceled  // Its counts of repairs and redone work are theirs.
  | spoilage_matches_net_adjustments    // `spoiled` is its spoilage less the corrections of that.
  | stage_keeps_its_cancellations       // `canceled` never falls.
  | stage_follows_another               // A line's positions have no gaps.
  | stage_terms_are_final               // These are its line, position, craft and rate.
  | stage_is_kept

  // Adjustments
  | only_cancellations_name_a_fault  // And it has to be one of their own line's.
  | adjustment_is_final
  | adjustment_is_kept

  // Slips
  | slip_adds_up                      // `sent` is those returned, written off and still out.
  | slip_matches_net_returns          // Its counts are its returns less its corrections.
  | rework_is_sent_back               // Each piece that's booked as rework is on a rework slip.
  | rework_keeps_its_terms_and_fault  // It has the same line, stage, artisan, rate and fault.
  | repair_is_for_its_fault           // It's for that fault's line, and the stage at fault.
  | slip_terms_are_final              // These are its line, stage, artisan, rate and `sent`.
  | slip_keeps_its_fault
  | slip_is_kept

  // Returns and their corrections
  | return_is_final
  | return_is_kept
  | correction_has_pieces
  | correction_has_its_entry  // It has an `earning_correction` just when it has accepted pieces.
  | correction_is_final
  | correction_is_kept

  // Faults and their releases
  | fault_adds_up                // Each of its pieces is in just one of its counts.
  | fault_matches_slips          // `still_out`, `repaired` and `written_off` are its slips'.
  | fault_matches_releases       // `released` is the pieces in its releases.
  | fault_matches_cancellations  // `canceled` is the pieces in the cancellations that name it.
  | fault_stages_are_in_order    // They're also at the positions that it gives.
  | fault_redoes_from_a_stage    // It has a `redo_position` just when it has a `redo_from`.
  | fault_terms_are_final        // These are all but its counts of where its pieces are.
  | fault_is_kept
  | release_is_final
  | release_is_kept

  // Accounts and their entries
  | earnings_match_slips          // `earned` is each slip's rate for each of its accepted pieces.
  | account_matches_net_entries   // Its totals are its entries less their corrections.
  | payment_was_due               // `paid` rises only by what's due.
  | payment_is_covered            // That's still so when the payment is committed.
  | payment_is_corrected_apart    // No transaction adds a payment and a correction of one.
  | entry_is_cash_or_from_a_slip  // Pay and its correction are for the artisan's slip, at its rate.
  | repaid_was_advanced
  | paid_was_earned
  | paid_is_not_negative
  | entry_is_final
  | entry_is_kept

// A rule is a function in the database, and a constraint that wasn't given a name has one of
// Postgres's endings.
test "the list of rules is just those that are in force"
    with scenarios, Keys, keys.KeyChecks = test_keys() {
  with_server(() => {
    in_force = test_db.rows("""
      select substr(proname, length('st_rule_') + 1) from pg_proc
        where starts_with(proname, 'st_rule_')
      union select conname::text from pg_constraint
        where connamespace = 'public'::regnamespace and contype <> 't'
          and conname !~ '_(check|fkey|pkey|key)$'
      """)

    expect in_force.map(row => row[0] else panic("it has a name")).sorted()
      == Rule.all.map(rule => "{rule.name}").sorted()
  })
}
