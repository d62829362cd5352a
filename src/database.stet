// The tables. Every statement in the program is checked against them.
import server/db
import server/idempotency_sql

pub type Migrations {}

// At startup the server runs any of these that it hasn't run before. To change a table, add a step
// at the end, and never edit one that has run.
pub Migrations is db.Schema {
  steps = [
    // Another app has another id, so neither starts on the other's database.
    db.app_id("16e85cfeaf822f04"),
    idempotency_sql.create_table,
    db.step(
      "create_researcher",
      """
        create table researcher (
          id bigserial primary key,
          name text not null,
          token_hash bytea not null unique)
        """,
    ),
    db.step(
      "create_study",
      """
        create table study (
          id bigserial primary key,
          researcher_id bigint not null references researcher,
          name text not null,
          country text not null);
        create index study_by_researcher on study (researcher_id, id)
        """,
    ),
    db.step(
      "create_network",
      """
        create table network (
          study_id bigint not null references study on delete cascade,
          asn bigint not null check (asn between 1 and 4294967295),
          name text not null,
          country text not null,
          primary key (study_id, asn))
        """,
    ),
  ]
}
