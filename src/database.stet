// The tables.
import server/db
import server/idempotency_sql

pub type Migrations {}

// At startup the server runs any of these that it hasn't run before. To change a table, add a step
// at the end, and never edit one that has run.
pub Migrations is db.Schema {
  steps = [
    // Another app has another id, so neither starts on the other's database. Only change it if you
    // copy this project to begin a new app.
    db.app_id("be2b4c529f3be11f"),
    idempotency_sql.create_table,
    db.step(
      "create_account",
      """
        create table account (
          id bigserial primary key,
          name text not null,
          role text not null,
          token_hash bytea unique);
        insert into account (name, role) values ('admin', 'staff')
        """,
    ),
    db.step(
      "create_pond",
      """
        create table pond (
          id bigserial primary key,
          name text not null unique,
          surface_m2 bigint not null,
          catchment_m2 bigint not null,
          storage jsonb not null)
        """,
    ),
  ]
}
