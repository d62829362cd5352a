// The tables. Every statement in the program is checked against them.
import server/db
import server/idempotency_sql

// Each transaction on a study begins with this, which lasts until it ends. Postgres prices a lookup
// by what all the studies have stored or left behind. It would scan a table that it took for tiny,
// or for all alike. And a large delete leaves indexes so empty that a lookup seems costly enough to
// scan the table instead, or to compile the statement, which takes 100 ms each time.
pub fn look_up_by_index(edit tx: db.Tx) {
  _ = tx.one<Text>(
    "select set_config('enable_seqscan', 'off', true) || set_config('jit', 'off', true)"
  )
}

pub type Migrations {}

// At startup the server runs any of these that it hasn't run before. To change a table, add a step
// at the end, and never edit one that has run.
pub Migrations is db.Schema {
  steps = [
    // Another app has another id, so neither starts on the other's database.
    db.app_id("16e85cfeaf822f04"),
    idempotency_sql.create_table,
    db.step(
      "create_researcher",
      """
        create table researcher (
          id bigserial primary key,
          name text not null,
          token_hash bytea not null unique)
        """,
    ),
    db.step(
      "create_study",
      """
        create table study (
          id bigserial primary key,
          researcher_id bigint not null references researcher,
          name text not null,
          country text not null);
        create index study_by_researcher on study (researcher_id, id)
        """,
    ),
    db.step(
      "create_network",
      """
        create table network (
          study_id bigint not null references study on delete cascade,
          asn bigint not null check (asn between 1 and 4294967295),
          name text not null,
          country text not null,
          primary key (study_id, asn))
        """,
    ),
    db.step(
      "create_relationship",
      """
        create table relationship (
          study_id bigint not null,
          a bigint not null,
          kind text not null check (kind in ('provider_of', 'peer_of')),
          b bigint not null,
          primary key (study_id, a, b),
          foreign key (study_id, a) references network on delete cascade,
          foreign key (study_id, b) references network on delete cascade,
          constraint not_with_itself check (a <> b));
        create unique index one_for_each_pair on relationship (study_id, least(a, b), greatest(a, b));
        create index relationship_by_b on relationship (study_id, b, kind)
        """,
    ),
    db.step(
      "create_probe",
      """
        create table probe (
          id bigserial primary key,
          study_id bigint not null references study on delete cascade,
          asn bigint not null,
          name text not null,
          token_hash bytea not null unique,
          unique (study_id, id),
          foreign key (study_id, asn) references network);
        create index probe_by_network on probe (study_id, asn)
        """,
    ),
    db.step(
      "create_observation",
      """
        create table observation (
          id bigserial primary key,
          study_id bigint not null,
          probe_id bigint not null,
          received_at timestamptz not null default now(),
          path bigint[] not null check (cardinality(path) >= 2),
          foreign key (study_id, probe_id) references probe (study_id, id) on delete cascade);
        create index observation_by_study on observation (study_id, id);
        create index observation_by_probe on observation (study_id, probe_id, id)
        """,
    ),

    // Postgres takes a study that's newer than its statistics for an empty one, so any index that
    // starts with study_id looks as good to it as any other. Given the wrong one, it reads the
    // whole study for each network or probe that it looks up, as a foreign key does for each that's
    // deleted. So each of those lookups must have only one index that it can use.
    //
    // That's what the `where`s are for. They're true of every row, but a statement can only use an
    // index if its own conditions imply that, as `a = 7` or `a > 0` does for `a is not null`.
    db.step(
      "index_relationship_from_a",
      """
        create unique index concurrently if not exists relationship_from_a
        on relationship (study_id, a, b) where a is not null
        """,
    ),
    db.step(
      "index_relationship_to_b",
      """
        create index concurrently if not exists relationship_to_b
        on relationship (study_id, b, kind) where b is not null
        """,
    ),
    db.step(
      "index_relationship_pair",
      """
        create unique index concurrently if not exists relationship_pair
        on relationship (study_id, least(a, b), greatest(a, b)) where a <> b
        """,
    ),
    // An older build's `on conflict` doesn't fit the new one_for_each_pair.
    db.step(
      "drop_rival_relationship_indexes",
      """
        alter table relationship drop constraint relationship_pkey;
        drop index relationship_by_b, one_for_each_pair;
        alter index relationship_pair rename to one_for_each_pair
        """,
    ).block_rollback(),
    db.step(
      "index_observation_in_order",
      """
        create index concurrently if not exists observation_in_order
        on observation (study_id, id) where id is not null
        """,
    ),
    db.step(
      "drop_rival_observation_index",
      "drop index concurrently if exists observation_by_study",
    ),

    // The key that observations refer to can't have a `where`, so it stays a rival to
    // probe_by_network. To rule it out, Postgres is told to expect many probes in a study and one
    // in a network. That only works if it knows how many there are, hence the `analyze` below.
    db.step(
      "expect_many_probes_in_a_study",
      "alter table probe alter study_id set (n_distinct = 10), alter asn set (n_distinct = -1)",
    ),

    // Nor may the statistics make a study's delete scan a table for each lookup, or plan each one
    // afresh. So until its transaction ends, a lookup is planned once, by an index. A plan that was
    // made while the tables were small is dropped, and JIT is off since it would run for each row.
    // test/plans.py has a history that needs each of these lines, and each n_distinct above.
    db.step(
      "plan_study_deletes",
      """
        create function plan_lookups_by_index() returns trigger language plpgsql as $$
        begin
          set local plan_cache_mode = force_generic_plan;
          set local enable_seqscan = off;
          set local jit = off;
          analyze (skip_locked) probe (study_id, asn);
          discard plans;
          return null;
        end $$;
        create trigger plan_lookups_by_index before delete on study
          execute function plan_lookups_by_index()
        """,
    ),

    // A probe's paths start where it is, and it never moves. A foreign key would need another rival
    // index, and server/db_rules would lock a row for each probe in a study's delete.
    db.step(
      "start_paths_at_their_probes",
      """
        create function refuse_row() returns trigger language plpgsql as $$
        begin
          raise check_violation using constraint = tg_name;
        end $$;
        create trigger probe_stays_put after update on probe
          for each row when (new.asn <> old.asn) execute function refuse_row();

        create function check_path_start() returns trigger language plpgsql
        set enable_seqscan = off as $$
        begin
          if (new.path[1] = (select asn from probe where id = new.probe_id)) is not true then
            raise check_violation using constraint = tg_name;
          end if;
          return null;
        end $$;
        create trigger path_starts_at_its_probe after insert or update on observation
          for each row execute function check_path_start()
        """,
    ),

    // With about 150 to 300 probes in all, a bitmap scan of the rival key looked cheapest, and read
    // all of the study's probes for each network. This replaces the function above, to add one
    // line.
    db.step(
      "plan_study_deletes_without_bitmaps",
      """
        create or replace function plan_lookups_by_index() returns trigger language plpgsql as $$
        begin
          set local plan_cache_mode = force_generic_plan;
          set local enable_seqscan = off;
          set local enable_bitmapscan = off;
          set local jit = off;
          analyze (skip_locked) probe (study_id, asn);
          discard plans;
          return null;
        end $$
        """,
    ),

    // How many rows a study has in each table, so that a write needn't count them for its quota.
    // Triggers keep these, once for each statement, so cascades and older builds are counted too.
    db.step(
      "create_row_count",
      """
        create table row_count (
          study_id bigint not null references study on delete cascade,
          counted text not null,
          total bigint not null check (total >= 0),
          primary key (study_id, counted));

        create function count_added() returns trigger language plpgsql as $$
        begin
          insert into row_count select study_id, tg_table_name, count(*) from added group by 1
          on conflict (study_id, counted) do update set total = row_count.total + excluded.total;
          return null;
        end $$;

        create function count_deleted() returns trigger language plpgsql as $$
        begin
          update row_count set total = total - gone.count
          from (select study_id, count(*) from deleted group by 1) gone
          where row_count.study_id = gone.study_id and counted = tg_table_name;
          return null;
        end $$
        """,
    ),
    db.step(
      "count_network_rows",
      """
        create trigger count_added after insert on network
          referencing new table as added execute function count_added();
        create trigger count_deleted after delete on network
          referencing old table as deleted execute function count_deleted();
        insert into row_count select study_id, 'network', count(*) from network group by 1
        """,
    ),
    db.step(
      "count_relationship_rows",
      """
        create trigger count_added after insert on relationship
          referencing new table as added execute function count_added();
        create trigger count_deleted after delete on relationship
          referencing old table as deleted execute function count_deleted();
        insert into row_count select study_id, 'relationship', count(*) from relationship group by 1
        """,
    ),
    db.step(
      "count_probe_rows",
      """
        create trigger count_added after insert on probe
          referencing new table as added execute function count_added();
        create trigger count_deleted after delete on probe
          referencing old table as deleted execute function count_deleted();
        insert into row_count select study_id, 'probe', count(*) from probe group by 1
        """,
    ),
    db.step(
      "count_observation_rows",
      """
        create trigger count_added after insert on observation
          referencing new table as added execute function count_added();
        create trigger count_deleted after delete on observation
          referencing old table as deleted execute function count_deleted();
        insert into row_count select study_id, 'observation', count(*) from observation group by 1
        """,
    ),
  ]
}
