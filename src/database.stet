// The tables, and the rules that the database enforces whichever route writes to them.
import server/db
import server/idempotency_sql

pub type Migrations {}

// At startup the server runs any of these that it hasn't run before. To change a table, add a step
// at the end, and never edit one that has run.
pub Migrations is db.Schema {
  steps = [
    db.app_id("7889a2171ca5a810"),
    idempotency_sql.create_table,
    db.step(
      "create_account",
      """
        create table account (
          id bigserial primary key,
          name text not null,
          role text not null check (role in ('tenant', 'contractor', 'landlord')),
          token_hash bytea unique);
        insert into account (name, role) values ('Landlord', 'landlord')
        """,
    ),
    db.step(
      "create_apartment",
      """
        create table apartment (id bigserial primary key, name text not null unique);
        create table item (
          id bigserial primary key,
          apartment_id bigint not null references apartment,
          room text not null,
          name text not null,
          name_key text not null,
          unique (apartment_id, name_key));
        create table installation (
          item_id bigint not null references item,
          installed_on date not null,
          useful_life_months integer not null check (useful_life_months > 0),
          primary key (item_id, installed_on))
        """,
    ),
  ]
}
