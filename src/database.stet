// The tables. `stet test` checks every statement in the program against them.
import server/db
import server/db_rules
import server/idempotency_sql

pub type Migrations {}

// At startup the server runs any of these that it hasn't run before. To change a table, add a step
// at the end, and never edit one that has run. For a rule that spans rows, such as a total, add a
// step from server/db_rules (`stet doc SQL-RULES.checked`).
pub Migrations is db.Schema {
  steps = [
    // Another app has another id, so neither starts on the other's database. Only change it if you
    // copy this project to begin a new app.
    db.app_id("891ba2ea3ff30d53"),
    idempotency_sql.create_table,
    db.step(
      "create_term",
      """
        create table term (
          id bigserial primary key,
          name text not null unique,
          starts_on date not null,
          changes_until date not null,
          due_dates date[] not null)
        """,
    ),
    db.step(
      "create_accounts",
      """
        create table account (
          id bigserial primary key,
          role text not null check (role in ('student', 'sponsor')),
          token_hash bytea unique);
        create table student (
          id bigint primary key references account,
          code text not null unique,
          name text not null);
        create table sponsor (
          id bigint primary key references account,
          name text not null unique,
          kind text not null check (kind in ('scholarship', 'employer')))
        """,
    ),
    db.step(
      "create_course",
      """
        create table course (
          term_id bigint not null references term,
          code text not null,
          title text not null,
          tuition numeric(12, 2) not null check (tuition >= 0),
          lab numeric(12, 2) not null check (lab >= 0),
          materials numeric(12, 2) not null check (materials >= 0),
          primary key (term_id, code))
        """,
    ),
    db.step(
      "create_letter",
      """
        create table letter (
          id bigserial primary key,
          student_id bigint not null references student,
          term_id bigint not null references term,
          sponsor_id bigint not null references sponsor,
          reference text not null,
          covers text[] not null,
          percent numeric(5, 2) not null check (percent > 0 and percent <= 100),
          ceiling numeric(12, 2) check (ceiling >= 0),
          first_attempts_only boolean not null,
          only_courses text[],
          except_courses text[] not null,
          filed_at timestamptz not null default now(),
          withdrawn_at timestamptz,
          unique (student_id, term_id, id));
        create unique index letter_filed_once on letter (student_id, term_id, sponsor_id, reference)
          where withdrawn_at is null;
        create index letter_by_sponsor on letter (sponsor_id, id);
        create index letter_by_term on letter (term_id, id)
        """,
    ),
    db.step(
      "create_ledger",
      """
        create table enrollment (
          id bigserial primary key,
          student_id bigint not null references student,
          term_id bigint not null,
          course text not null,
          is_repeat boolean not null default false,
          added_at timestamptz not null default now(),
          dropped_at timestamptz,
          foreign key (term_id, course) references course (term_id, code),
          unique (student_id, term_id, id));
        create unique index enrolled_once on enrollment (student_id, term_id, course)
          where dropped_at is null;
        create table charge (
          id bigserial primary key,
          student_id bigint not null,
          term_id bigint not null,
          enrollment_id bigint not null,
          kind text not null,
          amount numeric(12, 2) not null check (amount > 0),
          foreign key (student_id, term_id, enrollment_id)
            references enrollment (student_id, term_id, id),
          unique (enrollment_id, kind),
          unique (student_id, term_id, id));
        create table entry (
          id bigserial primary key,
          student_id bigint not null,
          term_id bigint not null,
          charge_id bigint not null,
          letter_id bigint,
          amount numeric(12, 2) not null check (amount <> 0),
          reason text not null,
          posted_at timestamptz not null default now(),
          foreign key (student_id, term_id, charge_id) references charge (student_id, term_id, id),
          foreign key (student_id, term_id, letter_id) references letter (student_id, term_id, id));
        create index entry_by_bill on entry (student_id, term_id, id);
        create index entry_by_charge on entry (charge_id, student_id);
        create index entry_by_letter on entry (letter_id, id) where letter_id is not null
        """,
    ),
    // These rules are written apart from the code that divides a charge, so that they can catch it
    // out. Where one reads several tables, it ties each to the student. Without that, every
    // student's changes would take turns to commit.
    db_rules.always(
      "shares_add_up",
      "charge",
      """
        (select coalesce(sum(entry.amount), 0) from entry
          where entry.charge_id = charge.id and entry.student_id = charge.student_id)
        = (select case when enrollment.dropped_at is null then charge.amount else 0 end
          from enrollment
          where enrollment.id = charge.enrollment_id and enrollment.student_id = charge.student_id)
        """,
    ),
    // A dropped charge's shares add up to zero, so with this, each payer has had its own back.
    db_rules.always(
      "no_negative_share",
      "charge",
      """
        not exists (
          select 1 from entry where entry.charge_id = charge.id
          group by entry.letter_id having sum(entry.amount) < 0)
        """,
    ),
    db_rules.always(
      "letter_covers_line",
      "charge",
      """
        not exists (
          select 1 from entry
            join letter on letter.id = entry.letter_id and letter.student_id = charge.student_id
            join enrollment on enrollment.id = charge.enrollment_id
              and enrollment.student_id = charge.student_id
          where entry.charge_id = charge.id and entry.student_id = charge.student_id
          group by letter.id, enrollment.id
          having sum(entry.amount) * 100 > case
            when letter.withdrawn_at is not null then 0
            when charge.kind <> all (letter.covers) then 0
            when letter.first_attempts_only and enrollment.is_repeat then 0
            when enrollment.course <> all (letter.only_courses) then 0
            when enrollment.course = any (letter.except_courses) then 0
            else charge.amount * letter.percent end)
        """,
    ),
    db_rules.always(
      "letter_within_ceiling",
      "letter",
      """
        ceiling is null or ceiling
          >= (select coalesce(sum(entry.amount), 0) from entry where entry.letter_id = letter.id)
        """,
    ),
    db_rules.on_update("entry_is_final", "entry", "false"),
    db_rules.on_delete("entry_is_kept", "entry", "false"),
    db.step(
      "add_earlier_attempts",
      """
        alter table student add column earlier_attempts text[] not null default array[]::text[]
        """,
    ),
    db.step(
      "create_bill",
      """
        create table bill (
          student_id bigint not null references student,
          term_id bigint not null references term,
          primary key (term_id, student_id));
        alter table entry add foreign key (term_id, student_id) references bill;
        create table installment (
          student_id bigint not null,
          term_id bigint not null,
          due_on date not null,
          amount numeric(14, 2) not null check (amount >= 0),
          primary key (student_id, term_id, due_on),
          foreign key (term_id, student_id) references bill)
        """,
    ),
    db_rules.always(
      "installments_add_up",
      "bill",
      """
        (select coalesce(sum(installment.amount), 0) from installment
          where installment.student_id = bill.student_id and installment.term_id = bill.term_id)
        = (select coalesce(sum(entry.amount), 0) from entry
          where entry.student_id = bill.student_id and entry.term_id = bill.term_id
            and entry.letter_id is null)
        """,
    ),
    db.step(
      "create_payment",
      """
        create table payment (
          id bigserial primary key,
          student_id bigint not null,
          term_id bigint not null,
          letter_id bigint,
          kind text not null check (kind in ('payment', 'refund')),
          amount numeric(12, 2) not null check (amount > 0),
          reference text not null,
          recorded_at timestamptz not null default now(),
          voided_at timestamptz,
          net numeric(12, 2) not null generated always as (case
            when voided_at is not null then 0 when kind = 'refund' then -amount else amount end) stored,
          foreign key (term_id, student_id) references bill,
          foreign key (student_id, term_id, letter_id) references letter (student_id, term_id, id));
        create unique index recorded_once
          on payment (student_id, term_id, coalesce(letter_id, 0), kind, reference)
          where voided_at is null;
        create index payment_by_bill on payment (student_id, term_id, id);
        create index payment_by_letter on payment (letter_id, id) where letter_id is not null
        """,
    ),
    db_rules.on_insert(
      "refund_within_credit",
      "payment",
      """
        new.kind = 'payment' or
          (select sum(payment.net) from payment
            where payment.student_id = new.student_id and payment.term_id = new.term_id
              and payment.letter_id is not distinct from new.letter_id)
          >= (select coalesce(sum(entry.amount), 0) from entry
            where entry.student_id = new.student_id and entry.term_id = new.term_id
              and entry.letter_id is not distinct from new.letter_id)
        """,
    ),
    db_rules.always(
      "refunds_within_payments",
      "bill",
      """
        not exists (
          select 1 from payment
          where payment.student_id = bill.student_id and payment.term_id = bill.term_id
          group by payment.letter_id having sum(payment.net) < 0)
        """,
    ),
    // A letter could pay more if it's under its ceiling, or if one that could pay more can take
    // over one of its shares. None of those may be able to take over one of the student's.
    // `shares` maps each payer to its share, since joining those as rows is far slower.
    db_rules.always(
      "no_sponsorship_unused",
      "bill",
      """
        not exists (
          with recursive
            held as materialized (
              select share.charge_id, jsonb_object_agg(share.payer, share.amount) as shares from (
                select entry.charge_id, coalesce(entry.letter_id::text, 'student') as payer,
                  sum(entry.amount) as amount
                from entry where entry.student_id = bill.student_id and entry.term_id = bill.term_id
                group by entry.charge_id, entry.letter_id having sum(entry.amount) > 0) as share
              group by share.charge_id),
            line as materialized (
              select charge.kind, charge.amount, enrollment.course, enrollment.is_repeat, held.shares
              from held
                join charge on charge.id = held.charge_id
                join enrollment on enrollment.id = charge.enrollment_id
              where charge.student_id = bill.student_id and charge.term_id = bill.term_id
                and enrollment.student_id = bill.student_id and enrollment.term_id = bill.term_id),
            in_force as materialized (
              select letter.id::text as payer, letter.covers, letter.percent, letter.ceiling,
                letter.first_attempts_only, letter.only_courses, letter.except_courses
              from letter
              where letter.student_id = bill.student_id and letter.term_id = bill.term_id
                and letter.withdrawn_at is null),
            could_pay_more as (
              select in_force.payer from in_force
              where in_force.ceiling is null or in_force.ceiling
                > (select coalesce(sum((line.shares -> in_force.payer)::numeric), 0) from line)
              union
              select jsonb_object_keys(line.shares)
              from could_pay_more join in_force on in_force.payer = could_pay_more.payer, line
              where (coalesce((line.shares -> in_force.payer)::numeric, 0) + 0.01) * 100
                  <= line.amount * in_force.percent
                and line.kind = any (in_force.covers)
                and not (in_force.first_attempts_only and line.is_repeat)
                and (in_force.only_courses is null or line.course = any (in_force.only_courses))
                and line.course <> all (in_force.except_courses))
          select 1 from could_pay_more where could_pay_more.payer = 'student')
        """,
    ).ignorable(),
    // Lima is five hours behind UTC. The five minutes are for a server whose clock is a little
    // slow.
    db_rules.on_insert(
      "no_installment_in_the_past",
      "installment",
      "new.amount = 0 or new.due_on >= (now() at time zone 'UTC' - interval '5h 5m')::date",
    ).ignorable(),
    db_rules.on_update(
      "past_installment_never_grows",
      "installment",
      """
        new.due_on = old.due_on and (new.amount <= old.amount
          or new.due_on >= (now() at time zone 'UTC' - interval '5h 5m')::date)
        """,
    ).ignorable(),
    // Which term has the first attempt is left out, since that would read `term`, which isn't tied
    // to the student.
    db_rules.always(
      "one_first_attempt",
      "student",
      """
        not exists (
          select 1 from enrollment
          where enrollment.student_id = student.id and enrollment.dropped_at is null
          group by enrollment.course
          having count(*) filter (where not enrollment.is_repeat)
            <> case when enrollment.course = any (student.earlier_attempts) then 0 else 1 end)
        """,
    ).ignorable(),
    // A past installment fell due at `amount + reduced_by`, so one that's already stored fell due
    // at its present amount.
    db.step(
      "add_installment_reduced_by",
      """
        alter table installment
          add column reduced_by numeric(14, 2) not null default 0 check (reduced_by >= 0)
        """,
    ),
    db_rules.on_insert("new_installment_is_whole", "installment", "new.reduced_by = 0"),
    // Within five minutes of midnight, a server's clock may be on either day.
    db_rules.on_update(
      "fell_due_at_is_final",
      "installment",
      """
        new.due_on = old.due_on
          and (new.amount + new.reduced_by = old.amount + old.reduced_by
            or new.due_on >= (now() at time zone 'UTC' - interval '5h 5m')::date)
          and (new.reduced_by = 0
            or new.due_on < (now() at time zone 'UTC' - interval '4h 55m')::date)
        """,
    ),
    db_rules.on_delete(
      "past_installment_is_kept",
      "installment",
      "old.due_on >= (now() at time zone 'UTC' - interval '5h 5m')::date",
    ),
    // With `installments_add_up`, this makes the past installments add up to the student's share or
    // to all that they fell due at, whichever is less.
    db_rules.always(
      "overdue_debt_comes_first",
      "bill",
      """
        (select coalesce(
            min(installment.due_on) filter (where installment.reduced_by > 0)
              >= max(installment.due_on) filter (where installment.amount > 0),
            true)
          from installment
          where installment.student_id = bill.student_id and installment.term_id = bill.term_id)
        """,
    ),
    db_rules.drop("past_installment_never_grows"),
    // A refund is checked as it's recorded, by `refund_within_credit`. With these, only a void can
    // later leave more refunded than paid.
    db_rules.on_update(
      "payment_is_only_voided",
      "payment",
      "old.voided_at is null and new.voided_at is not null",
    ),
    db_rules.on_delete("payment_is_kept", "payment", "false"),
    db_rules.drop("refunds_within_payments"),
    // `previous` leaves no gap in the numbers. The lines are written before their invoice, whose
    // total comes from them, and they keep their own copy of the words that they show.
    db.step(
      "create_invoice",
      """
        create unique index letter_by_sponsor_term on letter (sponsor_id, term_id, id);
        create table invoice (
          sponsor_id bigint not null references sponsor,
          number bigint not null,
          previous bigint generated always as (nullif(number - 1, 0)) stored,
          term_id bigint not null references term,
          issued_on date not null,
          due_on date not null check (due_on >= issued_on),
          total numeric(18, 2) not null,
          line_count bigint not null check (line_count > 0),
          primary key (sponsor_id, number),
          unique (sponsor_id, term_id, number),
          foreign key (sponsor_id, previous) references invoice (sponsor_id, number));
        create table invoice_line (
          sponsor_id bigint not null,
          number bigint not null,
          position bigint not null,
          term_id bigint not null,
          letter_id bigint not null,
          reference text not null,
          student_code text not null,
          student text not null,
          course text not null,
          kind text not null,
          amount numeric(12, 2) not null check (amount <> 0),
          primary key (sponsor_id, number, position),
          foreign key (sponsor_id, term_id, number) references invoice (sponsor_id, term_id, number)
            deferrable initially deferred,
          foreign key (sponsor_id, term_id, letter_id) references letter (sponsor_id, term_id, id));
        create index invoice_line_by_letter on invoice_line (letter_id, sponsor_id)
        """,
    ),
    // With the count, no line can be added later, even along with one that cancels it.
    db_rules.always(
      "lines_add_up",
      "invoice",
      """
        (select sum(invoice_line.amount) = invoice.total and count(*) = invoice.line_count
          from invoice_line
          where invoice_line.sponsor_id = invoice.sponsor_id and invoice_line.number = invoice.number)
        """,
    ),
    db_rules.on_update("invoice_is_final", "invoice", "false"),
    db_rules.on_delete("invoice_is_kept", "invoice", "false"),
    db_rules.on_update("invoice_line_is_final", "invoice_line", "false"),
    db_rules.on_delete("invoice_line_is_kept", "invoice_line", "false"),
    db.step(
      "create_transfer",
      """
        create table transfer (
          id bigserial primary key,
          sponsor_id bigint not null references sponsor,
          term_id bigint not null references term,
          amount numeric(12, 2) not null check (amount >= 0),
          reference text not null,
          recorded_at timestamptz not null default now(),
          voided_at timestamptz,
          unique (sponsor_id, term_id, id));
        create unique index transferred_once on transfer (sponsor_id, term_id, reference)
          where voided_at is null
        """,
    ),
    // A transfer's parts are payments. One may gather many letters' credit, so its columns are
    // widened, and the rule that reads them is added again below. An older build can't show a part.
    db_rules.drop("refund_within_credit"),
    db.step(
      "add_transfer_parts",
      """
        alter table payment drop column net;
        alter table payment
          alter column amount type numeric(18, 2),
          add column transfer_id bigint,
          add column sponsor_id bigint,
          drop constraint payment_kind_check,
          add constraint payment_kind_check check (kind in ('payment', 'refund', 'transfer')),
          drop constraint payment_amount_check,
          add constraint payment_amount_check check (amount > 0 or kind = 'transfer' and amount < 0),
          add constraint part_of_transfer check (case kind
            when 'transfer' then num_nulls(transfer_id, sponsor_id, letter_id) = 0
            else num_nonnulls(transfer_id, sponsor_id) = 0 end),
          add foreign key (sponsor_id, term_id, transfer_id)
            references transfer (sponsor_id, term_id, id),
          add foreign key (sponsor_id, term_id, letter_id) references letter (sponsor_id, term_id, id);
        alter table payment add column net numeric(18, 2) not null generated always as (case
          when voided_at is not null then 0 when kind = 'refund' then -amount else amount end) stored;
        create unique index one_part_each on payment (transfer_id, letter_id)
          where transfer_id is not null
        """,
    ).block_rollback(),
    db_rules.on_insert(
      "taken_within_credit",
      "payment",
      """
        new.kind <> 'refund' and new.amount > 0 or
          (select sum(payment.net) from payment
            where payment.student_id = new.student_id and payment.term_id = new.term_id
              and payment.letter_id is not distinct from new.letter_id)
          >= (select coalesce(sum(entry.amount), 0) from entry
            where entry.student_id = new.student_id and entry.term_id = new.term_id
              and entry.letter_id is not distinct from new.letter_id)
        """,
    ),
    db_rules.always(
      "parts_add_up",
      "transfer",
      """
        (select coalesce(sum(payment.amount), 0) = transfer.amount
            and count(*) filter (where payment.voided_at is distinct from transfer.voided_at) = 0
          from payment where payment.transfer_id = transfer.id)
        """,
    ),
    db_rules.on_update(
      "transfer_is_only_voided",
      "transfer",
      "old.voided_at is null and new.voided_at is not null",
    ),
    db_rules.on_delete("transfer_is_kept", "transfer", "false"),
    // One that fell due at zero may have its date moved. An older build doesn't wait for a move, so
    // it could put the old date back on a bill.
    db_rules.on_delete(
      "fallen_due_is_kept",
      "installment",
      """
        old.amount + old.reduced_by = 0
          or old.due_on >= (now() at time zone 'UTC' - interval '5h 5m')::date
        """,
    ).block_rollback(),
    db_rules.drop("past_installment_is_kept"),
    // The day in Lima on which a bill's shares last changed. An older build would ignore it.
    db.step(
      "add_bill_changed_on",
      """
        alter table bill add column changed_on date;
        update bill set changed_on = (
          select (max(entry.posted_at) at time zone 'UTC' - interval '5h')::date from entry
          where entry.student_id = bill.student_id and entry.term_id = bill.term_id)
        """,
    ).block_rollback(),
  ]
}
