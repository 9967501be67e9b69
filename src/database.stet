// The tables, and the rules that the database itself keeps.
import server/db
import server/idempotency_sql

pub type Migrations {}

// At startup the server runs any of these that it hasn't run before. To change a table, add a step
// at the end, and never edit one that has run.
pub Migrations is db.Schema {
  steps = [
    // Another app has another id, so neither starts on the other's database.
    db.app_id("ee6404f6b0a01593"),
    idempotency_sql.create_table,
    db.step(
      "create_account",
      """
        create table account (
          id bigserial primary key,
          name text not null,
          role text not null check (role in ('planner', 'lead', 'admin')),
          token_hash bytea unique);
        insert into account (name, role) values ('admin', 'admin')
        """,
    ),
    db.step(
      "create_catalog",
      """
        create table store (
          id bigserial primary key,
          code text not null unique,
          region text not null);
        create table product (
          id bigserial primary key,
          sku text not null unique,
          name text not null,
          category text not null)
        """,
    ),
    db.step(
      "create_margin",
      """
        create table margin (
          product_id bigint not null references product,
          starts date not null,
          unit_margin numeric(12, 2) not null,
          primary key (product_id, starts))
        """,
    ),
    // store_week lists the weeks that each store has reported. In those, a product with no row sold
    // nothing. The week comes first in the keys, so that each week's load adds to the index's end.
    db.step(
      "create_sale",
      """
        create table store_week (
          week date not null check (extract(isodow from week) = 1),
          store_id bigint not null references store,
          primary key (week, store_id));
        create table sale (
          week date not null,
          units integer not null,
          product_id bigint not null references product,
          store_id bigint not null,
          primary key (week, product_id, store_id),
          foreign key (week, store_id) references store_week)
        """,
    ),
    db.step(
      "create_listing",
      """
        create table listing (
          id bigserial primary key,
          product_id bigint not null references product,
          store_id bigint not null references store,
          starts date not null,
          ends date check (ends >= starts),
          unique (product_id, store_id, starts))
        """,
    ),
    db.step(
      "create_promotion",
      """
        create table promotion (
          id bigserial primary key,
          product_id bigint not null references product,
          store_id bigint references store,
          starts date not null,
          ends date not null check (ends >= starts));
        create unique index promotion_once on promotion (product_id, ends, starts, coalesce(store_id, 0))
        """,
    ),
  ]
}
