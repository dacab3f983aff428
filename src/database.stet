// The tables.
import server/db
import server/idempotency_sql

pub type Migrations {}

// At startup the server runs any of these that it hasn't run before. To change a table, add a step
// at the end, and never edit one that has run.
pub Migrations is db.Schema {
  steps = [
    // Another app has another id, so neither starts on the other's database.
    db.app_id("30965bc6ec754ca9"),
    idempotency_sql.create_table,
    db.step(
      "create_account",
      """
        create table account (
          id bigserial primary key,
          name text not null,
          role text not null check (role in ('apprentice', 'restorer')),
          token_hash bytea unique);
        insert into account (name, role) values ('admin', 'restorer')
        """,
    ),
    db.step(
      "create_machine",
      """
        create table machine (
          id bigserial primary key,
          name text not null,
          rows integer not null check (rows between 1 and 16),
          columns integer not null check (columns between 1 and 16))
        """,
    ),
    db.step(
      "create_switch",
      """
        create table switch (
          machine_id bigint not null references machine on delete cascade,
          row_no integer not null check (row_no between 1 and 16),
          column_no integer not null check (column_no between 1 and 16),
          name text not null,
          primary key (machine_id, row_no, column_no))
        """,
    ),
  ]
}
