// The tables, and the rules that the database checks before each commit. These steps are a history,
// so some add a rule that a later one drops. database.tests lists the rules that hold today.

import server/db
import server/db_rules
import server/idempotency_sql

pub type Migrations {}

// At startup the server runs any of these that it hasn't run before. To change a table, add a step
// at the end, and never edit one that has run.
pub Migrations is db.Schema {
  steps = [
    // Another app has another id, so neither starts on the other's database.
    db.app_id("f23e0994ae40de17"),
    idempotency_sql.create_table,
    db.step(
      "create_artisan",
      """
        create table artisan (
          id bigserial primary key,
          name text not null,
          crafts text[] not null)
        """,
    ),
    db.step(
      "create_orders",
      """
        create table customer_order (
          id bigserial primary key,
          customer text not null,
          placed_at timestamptz not null default now());
        create table order_line (
          id bigserial primary key,
          order_id bigint not null references customer_order,
          item text not null,
          ordered bigint not null check (ordered > 0),
          finished bigint not null default 0 check (finished >= 0),
          to_restart bigint not null default 0 check (to_restart >= 0));
        create index line_by_order on order_line (order_id, id);
        create table stage (
          line_id bigint not null references order_line,
          position bigint not null,
          craft text not null,
          rate numeric(9, 2) not null check (rate >= 0),
          ready bigint not null check (ready >= 0),
          still_out bigint not null check (still_out >= 0),
          accepted bigint not null check (accepted >= 0),
          written_off bigint not null check (written_off >= 0),
          primary key (line_id, position),
          unique (line_id, craft))
        """,
    ),
    db_rules.always(
      "line_adds_up",
      "order_line",
      """
        ordered = finished + to_restart
          + (select sum(ready + still_out) from stage where line_id = order_line.id)
        """,
    ),
    db.step(
      "create_slip",
      """
        create table slip (
          number bigserial primary key,
          line_id bigint not null,
          stage text not null,
          artisan_id bigint not null references artisan,
          rate numeric(9, 2) not null check (rate >= 0),
          note text not null,
          sent_at timestamptz not null default now(),
          sent bigint not null check (sent > 0),
          accepted bigint not null default 0 check (accepted >= 0),
          rework bigint not null default 0 check (rework >= 0),
          unworked bigint not null default 0 check (unworked >= 0),
          written_off bigint not null default 0 check (written_off >= 0),
          still_out bigint not null check (still_out >= 0),
          foreign key (line_id, stage) references stage (line_id, craft),
          constraint slip_adds_up
            check (sent = accepted + rework + unworked + written_off + still_out));
        create index slip_by_stage on slip (line_id, stage);
        create index slip_by_artisan on slip (artisan_id, number)
        """,
    ),
    db_rules.always(
      "stage_matches_slips",
      "stage",
      """
        (select coalesce(sum(slip.still_out), 0) = stage.still_out
            and coalesce(sum(slip.accepted), 0) = stage.accepted
            and coalesce(sum(slip.written_off), 0) = stage.written_off
          from slip where slip.line_id = stage.line_id and slip.stage = stage.craft)
        """,
    ),
    db.step(
      "create_slip_return",
      """
        alter table slip add column rework_of bigint references slip;
        create table slip_return (
          id bigserial primary key,
          slip_number bigint not null references slip,
          accepted bigint not null check (accepted >= 0),
          rework bigint not null check (rework >= 0),
          unworked bigint not null check (unworked >= 0),
          written_off bigint not null check (written_off >= 0),
          note text not null,
          returned_at timestamptz not null default now());
        create index return_by_slip on slip_return (slip_number, id)
        """,
    ),
    db.step(
      "create_account",
      """
        create table account (
          artisan_id bigint primary key references artisan,
          earned numeric(15, 2) not null);
        create table entry (
          id bigserial primary key,
          artisan_id bigint not null references account,
          kind text not null,
          amount numeric(15, 2) not null check (amount >= 0),
          slip_number bigint references slip,
          pieces bigint,
          note text not null default '',
          made_at timestamptz not null default now());
        create index entry_by_artisan on entry (artisan_id, id)
        """,
    ),
    db_rules.always(
      "earnings_match_slips",
      "account",
      """
        earned = (select coalesce(sum(slip.accepted * slip.rate), 0)
          from slip where slip.artisan_id = account.artisan_id)
        """,
    ),
    db_rules.on_update("entry_is_final", "entry", "false"),
    db_rules.on_delete("entry_is_kept", "entry", "false"),
    db.step(
      "add_cash_totals",
      """
        alter table account
          add column advanced numeric(15, 2) not null default 0,
          add column repaid numeric(15, 2) not null default 0,
          add column paid numeric(15, 2) not null default 0
        """,
    ),
    db_rules.always(
      "account_matches_entries",
      "account",
      """
        (select coalesce(sum(case when kind = 'earning' then amount end), 0) = account.earned
            and coalesce(sum(case when kind = 'advance' then amount end), 0) = account.advanced
            and coalesce(sum(case when kind = 'repayment' then amount end), 0) = account.repaid
            and coalesce(sum(case when kind = 'payment' then amount end), 0) = account.paid
          from entry where entry.artisan_id = account.artisan_id)
        """,
    ),
    db_rules.on_update(
      "payment_was_due",
      "account",
      "new.paid <= old.paid or new.paid + new.advanced - new.repaid <= new.earned",
    ),
    db.step(
      "create_adjustment",
      """
        alter table order_line
          add column restarted bigint not null default 0 check (restarted >= 0);
        alter table stage add column spoiled bigint not null default 0 check (spoiled >= 0);
        create table adjustment (
          id bigserial primary key,
          line_id bigint not null references order_line,
          kind text not null,
          after_stage text,
          pieces bigint not null check (pieces > 0),
          note text not null,
          made_at timestamptz not null default now());
        create index adjustment_by_line on adjustment (line_id, id)
        """,
    ),
    db_rules.always(
      "pieces_move_in_order",
      "stage",
      """
        ready + still_out + accepted + written_off = coalesce(
          (select earlier.accepted - earlier.spoiled from stage earlier
            where earlier.line_id = stage.line_id and earlier.position = stage.position - 1),
          (select ordered + restarted from order_line where order_line.id = stage.line_id))
        """,
    ),
    db.step(
      "index_ready_work",
      "create index stage_ready on stage (line_id, craft) where ready > 0",
    ),
    db_rules.always(
      "finished_passed_last_stage",
      "order_line",
      """
        finished = (select accepted - spoiled from stage
          where line_id = order_line.id order by position desc limit 1)
        """,
    ),

    // Pieces could also skip a stage if the stages themselves were moved, removed or unlinked.
    db_rules.on_insert(
      "stage_follows_another",
      "stage",
      """
        new.position = 0 or exists (select 1 from stage earlier
          where earlier.line_id = new.line_id and earlier.position = new.position - 1)
        """,
    ),
    db_rules.on_update(
      "stage_terms_are_final",
      "stage",
      """
        new.line_id = old.line_id and new.position = old.position
          and new.craft = old.craft and new.rate = old.rate
        """,
    ),
    db_rules.on_delete("stage_is_kept", "stage", "false"),
    db_rules.on_update(
      "line_terms_are_final",
      "order_line",
      "new.order_id = old.order_id and new.ordered = old.ordered",
    ),
    db.step(
      "index_rework",
      """
        create index concurrently if not exists slip_by_rework on slip (rework_of)
        where rework_of is not null
        """,
    ),
    db_rules.always(
      "rework_is_sent_back",
      "slip",
      """
        rework = (select coalesce(sum(again.sent), 0) from slip again
          where again.rework_of = slip.number)
        """,
    ),
    db_rules.on_insert(
      "rework_keeps_its_terms",
      "slip",
      """
        new.rework_of is null or exists (select 1 from slip earlier
          where earlier.number = new.rework_of and earlier.number < new.number
            and earlier.line_id = new.line_id and earlier.stage = new.stage
            and earlier.artisan_id = new.artisan_id and earlier.rate = new.rate)
        """,
    ),
    db_rules.on_update(
      "slip_terms_are_final",
      "slip",
      """
        new.number = old.number and new.line_id = old.line_id and new.stage = old.stage
          and new.artisan_id = old.artisan_id and new.rate = old.rate and new.sent = old.sent
          and new.rework_of is not distinct from old.rework_of
        """,
    ),
    db_rules.on_delete("slip_is_kept", "slip", "false"),
    db_rules.always(
      "slip_matches_returns",
      "slip",
      """
        (select coalesce(sum(slip_return.accepted), 0) = slip.accepted
            and coalesce(sum(slip_return.rework), 0) = slip.rework
            and coalesce(sum(slip_return.unworked), 0) = slip.unworked
            and coalesce(sum(slip_return.written_off), 0) = slip.written_off
          from slip_return where slip_return.slip_number = slip.number)
        """,
    ),
    db_rules.on_update("return_is_final", "slip_return", "false"),
    db_rules.on_delete("return_is_kept", "slip_return", "false"),
    db.step(
      "check_cash_totals",
      """
        alter table account
          add constraint repaid_was_advanced check (repaid <= advanced),
          add constraint paid_was_earned check (paid <= earned)
        """,
    ),

    // payment_was_due sees one update at a time, so a transaction could hide an advance from it.
    db_rules.on_insert(
      "payment_is_covered",
      "entry",
      """
        new.kind <> 'payment' or (select paid + advanced - repaid <= earned from account
          where account.artisan_id = new.artisan_id)
        """,
    ),
    db_rules.on_insert(
      "entry_is_cash_or_piece_pay",
      "entry",
      """
        new.kind in ('advance', 'repayment', 'payment')
          or new.kind = 'earning' and exists (select 1 from slip
            where slip.number = new.slip_number and slip.artisan_id = new.artisan_id
              and new.pieces <= slip.accepted and new.amount = new.pieces * slip.rate)
        """,
    ),
    db_rules.always(
      "restarts_match_adjustments",
      "order_line",
      """
        restarted = (select coalesce(sum(pieces), 0) from adjustment
          where adjustment.line_id = order_line.id and kind = 'restart')
        """,
    ),
    db_rules.always(
      "spoilage_matches_adjustments",
      "stage",
      """
        spoiled = (select coalesce(sum(pieces), 0) from adjustment
          where adjustment.line_id = stage.line_id and after_stage = stage.craft
            and kind = 'spoilage')
        """,
    ),
    db_rules.on_update("adjustment_is_final", "adjustment", "false"),
    db_rules.on_delete("adjustment_is_kept", "adjustment", "false"),
    db.step(
      "create_slip_correction",
      """
        create table slip_correction (
          id bigserial primary key,
          slip_number bigint not null references slip,
          accepted bigint not null check (accepted >= 0),
          written_off bigint not null check (written_off >= 0),
          entry_id bigint unique references entry,
          note text not null,
          made_at timestamptz not null default now(),
          constraint correction_has_pieces check (accepted + written_off > 0));
        create index correction_by_slip on slip_correction (slip_number, id)
        """,
    ),
    db_rules.on_update("correction_is_final", "slip_correction", "false"),
    db_rules.on_delete("correction_is_kept", "slip_correction", "false"),
    db_rules.on_insert(
      "correction_has_its_entry",
      "slip_correction",
      """
        new.accepted = 0 and new.entry_id is null
          or new.accepted > 0 and exists (select 1 from entry
            where entry.id = new.entry_id and entry.kind = 'earning_correction')
        """,
    ),
    db.step(
      "check_paid",
      "alter table account add constraint paid_is_not_negative check (paid >= 0)",
    ),

    // In one transaction, these would cancel out, and hide that the payment wasn't due.
    db_rules.on_insert(
      "payment_is_corrected_apart",
      "entry",
      """
        new.kind not in ('payment', 'payment_correction') or not exists (select 1 from entry later
          where later.artisan_id = new.artisan_id and later.id > new.id
            and later.kind in ('payment', 'payment_correction') and later.kind <> new.kind)
        """,
    ),

    // Each of these three is added before the one that it replaces is dropped, so there's no gap.
    db_rules.always(
      "slip_matches_net_returns",
      "slip",
      """
        (select coalesce(sum(slip_return.accepted), 0) - slip.accepted
              = (select coalesce(sum(slip_correction.accepted), 0)
                from slip_correction where slip_correction.slip_number = slip.number)
            and coalesce(sum(slip_return.rework), 0) = slip.rework
            and coalesce(sum(slip_return.unworked), 0) = slip.unworked
            and coalesce(sum(slip_return.written_off), 0) - slip.written_off
              = (select coalesce(sum(slip_correction.written_off), 0)
                from slip_correction where slip_correction.slip_number = slip.number)
          from slip_return where slip_return.slip_number = slip.number)
        """,
    ),
    db_rules.drop("slip_matches_returns"),
    db_rules.always(
      "account_matches_net_entries",
      "account",
      """
        (select coalesce(sum(case kind when 'earning' then amount
                when 'earning_correction' then -amount end), 0) = account.earned
            and coalesce(sum(case when kind = 'advance' then amount end), 0) = account.advanced
            and coalesce(sum(case when kind = 'repayment' then amount end), 0) = account.repaid
            and coalesce(sum(case kind when 'payment' then amount
                when 'payment_correction' then -amount end), 0) = account.paid
          from entry where entry.artisan_id = account.artisan_id)
        """,
    ),
    db_rules.drop("account_matches_entries"),
    db_rules.on_insert(
      "entry_is_cash_or_from_a_slip",
      "entry",
      """
        new.kind in ('advance', 'repayment', 'payment', 'payment_correction')
          or exists (select 1 from slip
            where slip.number = new.slip_number and slip.artisan_id = new.artisan_id
              and new.amount = new.pieces * slip.rate
              and (new.kind = 'earning' and new.pieces <= slip.accepted
                or new.kind = 'earning_correction' and exists (select 1 from slip_correction
                  where slip_correction.entry_id = new.id
                    and slip_correction.slip_number = new.slip_number
                    and slip_correction.accepted = new.pieces)))
        """,
    ),
    db_rules.drop("entry_is_cash_or_piece_pay"),
    db.step(
      "add_line_in_repair",
      "alter table order_line add column in_repair bigint not null default 0 check (in_repair >= 0)",
    ),
    db.step(
      "add_stage_repairs",
      """
        alter table stage
          add column in_repair bigint not null default 0 check (in_repair >= 0),
          add column lost_in_repair bigint not null default 0 check (lost_in_repair >= 0),
          add column redone bigint not null default 0 check (redone >= 0)
        """,
    ),
    db.step(
      "create_fault",
      """
        create table fault (
          id bigserial primary key,
          line_id bigint not null,
          after_stage text not null,
          stage text not null,
          redo_from text,
          after_position bigint not null,
          redo_position bigint,
          pieces bigint not null check (pieces > 0),
          waiting bigint not null check (waiting >= 0),
          still_out bigint not null default 0 check (still_out >= 0),
          repaired bigint not null default 0 check (repaired >= 0),
          written_off bigint not null default 0 check (written_off >= 0),
          released bigint not null default 0 check (released >= 0),
          note text not null,
          made_at timestamptz not null default now(),
          foreign key (line_id, after_stage) references stage (line_id, craft),
          foreign key (line_id, stage) references stage (line_id, craft),
          foreign key (line_id, redo_from) references stage (line_id, craft),
          unique (line_id, stage, id),
          constraint fault_redoes_from_a_stage check ((redo_from is null) = (redo_position is null)),
          constraint fault_adds_up
            check (pieces = waiting + still_out + repaired + written_off + released));
        create table fault_release (
          id bigserial primary key,
          fault_id bigint not null references fault,
          pieces bigint not null check (pieces > 0),
          made_at timestamptz not null default now());
        create index release_by_fault on fault_release (fault_id, id)
        """,
    ),
    db_rules.on_insert(
      "fault_stages_are_in_order",
      "fault",
      """
        exists (select 1 from stage cause, stage found
          where cause.line_id = new.line_id and cause.craft = new.stage
            and found.line_id = new.line_id and found.craft = new.after_stage
            and found.position = new.after_position and cause.position <= found.position
            and (new.redo_from is null or exists (select 1 from stage redo
              where redo.line_id = new.line_id and redo.craft = new.redo_from
                and redo.position = new.redo_position
                and cause.position < redo.position and redo.position <= found.position)))
        """,
    ),
    db_rules.on_update(
      "fault_terms_are_final",
      "fault",
      """
        new.id = old.id and new.line_id = old.line_id and new.after_stage = old.after_stage
          and new.stage = old.stage and new.redo_from is not distinct from old.redo_from
          and new.after_position = old.after_position
          and new.redo_position is not distinct from old.redo_position
          and new.pieces = old.pieces and new.note = old.note and new.made_at = old.made_at
        """,
    ),
    db_rules.on_delete("fault_is_kept", "fault", "false"),
    db_rules.always(
      "fault_matches_releases",
      "fault",
      """
        released = (select coalesce(sum(fault_release.pieces), 0) from fault_release
          where fault_release.fault_id = fault.id)
        """,
    ),
    db_rules.on_update("release_is_final", "fault_release", "false"),
    db_rules.on_delete("release_is_kept", "fault_release", "false"),

    // A fault keeps its stages' positions, since looking them up here would slow every new order.
    db_rules.always(
      "stage_matches_faults",
      "stage",
      """
        (select coalesce(sum(case when after_stage = stage.craft
                then fault.waiting + fault.still_out end), 0) = stage.in_repair
            and coalesce(sum(case when after_stage = stage.craft
                then fault.written_off end), 0) = stage.lost_in_repair
            and coalesce(sum(case when stage.position between redo_position and after_position
                then fault.repaired end), 0) = stage.redone
          from fault where fault.line_id = stage.line_id)
        """,
    ),

    // On a line with no faults, each of these three says just what the one that it replaces did.
    db_rules.always(
      "line_adds_up_with_repairs",
      "order_line",
      """
        (select order_line.ordered = order_line.finished + order_line.to_restart
              + order_line.in_repair + sum(stage.ready + stage.still_out)
            and order_line.in_repair = sum(stage.in_repair)
          from stage where stage.line_id = order_line.id)
        """,
    ),
    db_rules.drop("line_adds_up"),
    db_rules.always(
      "pieces_move_in_order_with_repairs",
      "stage",
      """
        ready + still_out + accepted - redone + written_off = coalesce(
          (select earlier.accepted - earlier.redone
              - earlier.spoiled - earlier.in_repair - earlier.lost_in_repair
            from stage earlier
            where earlier.line_id = stage.line_id and earlier.position = stage.position - 1),
          (select ordered + restarted from order_line where order_line.id = stage.line_id))
        """,
    ),
    db_rules.drop("pieces_move_in_order"),
    db_rules.always(
      "finished_passed_last_stage_with_repairs",
      "order_line",
      """
        finished = (select accepted - redone - spoiled - stage.in_repair - lost_in_repair from stage
          where line_id = order_line.id order by position desc limit 1)
        """,
    ),
    db_rules.drop("finished_passed_last_stage"),
    db.step(
      "add_slip_fault",
      """
        alter table slip add column fault_id bigint,
          add constraint repair_is_for_its_fault foreign key (line_id, stage, fault_id)
            references fault (line_id, stage, id) not valid
        """,
    ),
    db.step("validate_slip_fault", "alter table slip validate constraint repair_is_for_its_fault"),
    db.step(
      "index_repairs",
      """
        create index concurrently if not exists slip_by_fault on slip (fault_id)
        where fault_id is not null
        """,
    ),
    db_rules.on_update(
      "slip_keeps_its_fault",
      "slip",
      "new.fault_id is not distinct from old.fault_id",
    ),
    db_rules.on_insert(
      "rework_keeps_its_terms_and_fault",
      "slip",
      """
        new.rework_of is null or exists (select 1 from slip earlier
          where earlier.number = new.rework_of and earlier.number < new.number
            and earlier.line_id = new.line_id and earlier.stage = new.stage
            and earlier.artisan_id = new.artisan_id and earlier.rate = new.rate
            and earlier.fault_id is not distinct from new.fault_id)
        """,
    ),
    db_rules.drop("rework_keeps_its_terms"),
    db_rules.always(
      "fault_matches_slips",
      "fault",
      """
        (select coalesce(sum(slip.still_out), 0) = fault.still_out
            and coalesce(sum(slip.accepted), 0) = fault.repaired
            and coalesce(sum(slip.written_off), 0) = fault.written_off
          from slip where slip.fault_id = fault.id)
        """,
    ),
    db_rules.always(
      "stage_matches_ordinary_slips",
      "stage",
      """
        (select coalesce(sum(slip.still_out), 0) = stage.still_out
            and coalesce(sum(slip.accepted), 0) = stage.accepted
            and coalesce(sum(slip.written_off), 0) = stage.written_off
          from slip
          where slip.line_id = stage.line_id and slip.stage = stage.craft and slip.fault_id is null)
        """,
    ),
    db_rules.drop("stage_matches_slips"),
    db.step(
      "add_line_canceled",
      "alter table order_line add column canceled bigint not null default 0 check (canceled >= 0)",
    ),
    db.step(
      "add_stage_canceled",
      "alter table stage add column canceled bigint not null default 0 check (canceled >= 0)",
    ),
    db_rules.always(
      "cancellations_match_adjustments",
      "order_line",
      """
        canceled = (select coalesce(sum(pieces), 0) from adjustment
          where adjustment.line_id = order_line.id and kind = 'cancellation')
        """,
    ),
    db_rules.on_update("stage_keeps_its_cancellations", "stage", "new.canceled >= old.canceled"),

    // On a line with no cancellations, each of these two says just what the one it replaces did.
    db_rules.always(
      "line_adds_up_with_cancellations",
      "order_line",
      """
        (select order_line.ordered = order_line.finished + order_line.to_restart
              + order_line.in_repair + order_line.canceled + sum(stage.ready + stage.still_out)
            and order_line.in_repair = sum(stage.in_repair)
            and order_line.canceled >= sum(stage.canceled)
          from stage where stage.line_id = order_line.id)
        """,
    ),
    db_rules.drop("line_adds_up_with_repairs"),
    db_rules.always(
      "pieces_move_in_order_with_cancellations",
      "stage",
      """
        ready + still_out + accepted - redone + written_off + canceled = coalesce(
          (select earlier.accepted - earlier.redone
              - earlier.spoiled - earlier.in_repair - earlier.lost_in_repair
            from stage earlier
            where earlier.line_id = stage.line_id and earlier.position = stage.position - 1),
          (select ordered + restarted from order_line where order_line.id = stage.line_id))
        """,
    ),
    db_rules.drop("pieces_move_in_order_with_repairs"),

    // On a line with no spoilage corrections, this says just what the one that it replaces did.
    db_rules.always(
      "spoilage_matches_net_adjustments",
      "stage",
      """
        spoiled = (select coalesce(sum(case kind when 'spoilage' then pieces
              when 'spoilage_correction' then -pieces end), 0)
          from adjustment where adjustment.line_id = stage.line_id and after_stage = stage.craft)
        """,
    ),
    db_rules.drop("spoilage_matches_adjustments"),
    db.step(
      "add_stage_canceled_in_repair",
      """
        alter table stage
          add column canceled_in_repair bigint not null default 0 check (canceled_in_repair >= 0)
        """,
    ),
    db.step(
      "add_fault_canceled",
      """
        alter table fault
          add column canceled bigint not null default 0 check (canceled >= 0),
          drop constraint fault_adds_up,
          add constraint fault_adds_up
            check (pieces = waiting + still_out + repaired + written_off + released + canceled)
            not valid
        """,
    ),
    db.step("validate_fault_adds_up", "alter table fault validate constraint fault_adds_up"),
    db.step("add_adjustment_fault", "alter table adjustment add column fault_id bigint"),
    db.step(
      "index_fault_cancellations",
      """
        create index concurrently if not exists adjustment_by_fault on adjustment (fault_id)
        where fault_id is not null
        """,
    ),
    db_rules.on_insert(
      "only_cancellations_name_a_fault",
      "adjustment",
      """
        new.fault_id is null or new.kind = 'cancellation' and exists (select 1 from fault
          where fault.id = new.fault_id and fault.line_id = new.line_id)
        """,
    ),
    db_rules.always(
      "fault_matches_cancellations",
      "fault",
      """
        canceled = (select coalesce(sum(adjustment.pieces), 0) from adjustment
          where adjustment.fault_id = fault.id)
        """,
    ),

    // Until a fault's pieces are canceled, each of these four says just what the one that it
    // replaces did.
    db_rules.always(
      "stage_matches_faults_with_canceled",
      "stage",
      """
        (select coalesce(sum(case when after_stage = stage.craft
                then fault.waiting + fault.still_out end), 0) = stage.in_repair
            and coalesce(sum(case when after_stage = stage.craft
                then fault.written_off end), 0) = stage.lost_in_repair
            and coalesce(sum(case when after_stage = stage.craft
                then fault.canceled end), 0) = stage.canceled_in_repair
            and coalesce(sum(case when stage.position between redo_position and after_position
                then fault.repaired end), 0) = stage.redone
          from fault where fault.line_id = stage.line_id)
        """,
    ),
    db_rules.drop("stage_matches_faults"),
    db_rules.always(
      "finished_passed_last_stage_less_canceled",
      "order_line",
      """
        finished = (select accepted - redone - spoiled
            - stage.in_repair - lost_in_repair - canceled_in_repair
          from stage where line_id = order_line.id order by position desc limit 1)
        """,
    ),
    db_rules.drop("finished_passed_last_stage_with_repairs"),
    db_rules.always(
      "line_adds_up_with_canceled_faults",
      "order_line",
      """
        (select order_line.ordered = order_line.finished + order_line.to_restart
              + order_line.in_repair + order_line.canceled + sum(stage.ready + stage.still_out)
            and order_line.in_repair = sum(stage.in_repair)
            and order_line.canceled >= sum(stage.canceled + stage.canceled_in_repair)
          from stage where stage.line_id = order_line.id)
        """,
    ),
    db_rules.drop("line_adds_up_with_cancellations"),
    db_rules.always(
      "pieces_move_in_order_less_canceled",
      "stage",
      """
        ready + still_out + accepted - redone + written_off + canceled = coalesce(
          (select earlier.accepted - earlier.redone - earlier.spoiled
              - earlier.in_repair - earlier.lost_in_repair - earlier.canceled_in_repair
            from stage earlier
            where earlier.line_id = stage.line_id and earlier.position = stage.position - 1),
          (select ordered + restarted from order_line where order_line.id = stage.line_id))
        """,
    ),
    db_rules.drop("pieces_move_in_order_with_cancellations"),
  ]
}
