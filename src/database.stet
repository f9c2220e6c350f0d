// The tables. Every statement in the program is checked against them.
import server/db
import server/db_rules
import server/idempotency_sql
import server/session_sql

pub type Migrations {}

// At startup the server runs any of these that it hasn't run before. To change a table, add a step
// at the end, and never edit one that has run.
pub Migrations is db.Schema {
  steps = [
    db.app_id("98b8784ea2874343"),
    session_sql.create_table,
    // Rulings name their officials for good, so one who is removed only loses their password.
    db.step(
      "create_official",
      """
        create table official (
          name text primary key,
          role text not null check (role in ('judge', 'referee', 'head_referee')),
          password_hash text);
        create unique index one_head_referee on official (role) where role = 'head_referee'
        """,
    ),
    idempotency_sql.create_table,
    db.step(
      "create_meet",
      """
        create table meet (
          id bigserial primary key,
          name text not null,
          tolerance bigint not null check (tolerance >= 0))
        """,
    ),
    db_rules.on_update("tolerance_is_fixed", "meet", "new.tolerance = old.tolerance"),
    db.step(
      "create_relay",
      """
        create table relay (
          id bigserial primary key,
          meet_id bigint not null references meet,
          event int not null,
          heat int not null,
          lane int not null,
          team text not null,
          legs int not null check (legs >= 2),
          unique (meet_id, event, heat, lane))
        """,
    ),
  ]
}
