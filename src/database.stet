// The tables.
import server/db
import server/db_rules
import server/idempotency_sql

pub type Migrations {}

// At startup the server runs any of these that it hasn't run before. To change a table, add a step
// at the end, and never edit one that has run.
//
// An older build skips the steps that it lacks, and starts unless one of them has `block_rollback`.
// `ignorable` only tells the deploy script that it may go back past a step.
pub Migrations is db.Schema {
  steps = [
    // Another app has another id, so neither starts on the other's database.
    db.app_id("30965bc6ec754ca9"),
    idempotency_sql.create_table,
    db.step(
      "create_account",
      """
        create table account (
          id bigserial primary key,
          name text not null,
          role text not null check (role in ('apprentice', 'restorer')),
          token_hash bytea unique);
        insert into account (name, role) values ('admin', 'restorer')
        """,
    ),
    db.step(
      "create_machine",
      """
        create table machine (
          id bigserial primary key,
          name text not null,
          rows integer not null check (rows between 1 and 16),
          columns integer not null check (columns between 1 and 16))
        """,
    ),
    db.step(
      "create_switch",
      """
        create table switch (
          machine_id bigint not null references machine on delete cascade,
          row_no integer not null check (row_no between 1 and 16),
          column_no integer not null check (column_no between 1 and 16),
          name text not null,
          primary key (machine_id, row_no, column_no))
        """,
    ),
    // `held` and `registered` are each a grid.Words. `held` has every switch that was closed,
    // whether by hand or at rest.
    db.step(
      "create_test",
      """
        create table test (
          id bigserial primary key,
          machine_id bigint not null references machine on delete cascade,
          logged_by bigint not null references account,
          logged_at timestamptz not null default now(),
          held integer[] not null check (cardinality(held) = 16),
          registered integer[] not null check (cardinality(registered) = 16));
        create index test_by_machine on test (machine_id, id)
        """,
    ),
    // A diagnosis reads all of a machine's tests. Clearing the largest grid takes 256.
    db_rules.always(
      "logbook_has_room",
      "machine",
      "(select count(*) from test where machine_id = machine.id) <= 1000",
      message: "A machine keeps at most 1,000 tests. Withdraw some first.",
    ),
    // The routes refuse what breaks these, so they only stop a bug or another program. A null, a
    // negative word and one of over 16 bits all break them too. An older build keeps them as well.
    db_rules.always(
      "switch_is_in_grid",
      "switch",
      """
        exists (
          select 1 from machine
          where machine.id = switch.machine_id
            and switch.row_no <= machine.rows and switch.column_no <= machine.columns)
        """,
    ).ignorable(),
    db_rules.always(
      "held_is_fitted",
      "test",
      """
        not exists (
          select 1 from generate_series(1, 16) as line (row_no)
          where 0 is distinct from test.held[line.row_no] & ~(
            select coalesce(bit_or(1 << (switch.column_no - 1)), 0) from switch
            where switch.machine_id = test.machine_id and switch.row_no = line.row_no))
        """,
    ).ignorable(),
    db_rules.always(
      "registered_is_in_grid",
      "test",
      """
        not exists (
          select 1 from machine, generate_series(1, 16) as line (row_no)
          where machine.id = test.machine_id
            and 0 is distinct from test.registered[line.row_no]
              >> case when line.row_no <= machine.rows then machine.columns else 0 end)
        """,
    ).ignorable(),
    // No update can rewrite a test, move it to another machine, or give it another author.
    db_rules.on_update("test_is_final", "test", "false").ignorable(),
    // A build that lacks this would clear real shorts on a machine that hides its empty crossings.
    // What keeps it from starting is the `block_rollback` below.
    db.step(
      "add_machine_hides_unfitted",
      "alter table machine add column hides_unfitted boolean not null default false",
    ),
    db_rules.always(
      "registered_is_shown",
      "test",
      """
        not exists (
          select 1 from machine, generate_series(1, 16) as line (row_no)
          where machine.id = test.machine_id and machine.hides_unfitted
            and 0 is distinct from test.registered[line.row_no] & ~(
              select coalesce(bit_or(1 << (switch.column_no - 1)), 0) from switch
              where switch.machine_id = test.machine_id and switch.row_no = line.row_no))
        """,
    ),
    // A build that lacks this won't start, since it would log tests without their resting switches.
    db.step(
      "create_resting_switch",
      """
        create table resting_switch (
          machine_id bigint not null,
          row_no integer not null,
          column_no integer not null,
          rests_as text not null check (rests_as in ('closed', 'always_closed')),
          primary key (machine_id, row_no, column_no),
          foreign key (machine_id, row_no, column_no) references switch on delete cascade);
        create unique index one_always_closed on resting_switch (machine_id)
          where rests_as = 'always_closed'
        """,
    ).block_rollback(),
    // This is a grid.Words too.
    db.step(
      "add_test_opened",
      """
        alter table test add column opened integer[] not null
          default array_fill(0, array[16]) check (cardinality(opened) = 16)
        """,
    ),
    db_rules.always(
      "always_closed_is_held",
      "test",
      """
        not exists (
          select 1 from resting_switch as resting
          where resting.machine_id = test.machine_id and resting.rests_as = 'always_closed'
            and 1 is distinct from (test.held[resting.row_no] >> (resting.column_no - 1)) & 1)
        """,
    ),
  ]
}
