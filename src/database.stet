// The tables. Every statement in the program is checked against them.
import server/db
import server/db_rules
import server/idempotency_sql

pub type Migrations {}

// At startup the server runs any of these that it hasn't run before. To change a table, add a step
// at the end, and never edit one that has run.
pub Migrations is db.Schema {
  steps = [
    // Another app has another id, so neither starts on the other's database. Only change it if you
    // copy this project to begin a new app.
    db.app_id("f62a7bbc08349ab8"),
    idempotency_sql.create_table,
    db.step(
      "create_account",
      """
        create table account (
          id bigserial primary key,
          name text not null,
          role text not null,
          token_hash bytea unique);
        insert into account (name, role) values ('admin', 'admin')
        """,
    ),
    db.step(
      "create_game_character",
      """
        create table game_character (
          id text primary key,
          cost integer not null check (cost between 0 and 1000000),
          tags text[] not null)
        """,
    ),
    // A collection is always written and read whole, so it's in its player's row. A report then
    // reads one row for each player, and not hundreds.
    db.step(
      "create_player",
      """
        create table player (
          id text collate "C" primary key,
          joined_on date not null,
          characters text[] not null,
          levels integer[] not null check (1 <= all (levels)),
          constraint one_level_each check (cardinality(characters) = cardinality(levels)))
        """,
    ),
    db.step(
      "create_event",
      """
        create table event (
          id bigserial primary key,
          revision bigint not null default 1,
          name text not null,
          rules jsonb not null,
          published_at timestamptz)
        """,
    ),
    db_rules.on_update("published_event_is_final", "event", "old.published_at is null"),
    db_rules.on_delete("published_event_is_kept", "event", "old.published_at is null"),
    // So a revision's number always stands for the same draft.
    db_rules.on_update(
      "edit_raises_revision",
      "event",
      """
        (new.revision = old.revision and new.name = old.name and new.rules = old.rules)
          or (new.revision > old.revision and new.published_at is null)
        """,
    ),
    // The first admin's token is ADMIN_TOKEN, and a stored one would outlive a change of that.
    db.step(
      "first_admin_has_no_stored_token",
      """
        update account set token_hash = null where id = 1;
        alter table account add constraint first_admin_has_no_stored_token
          check (id <> 1 or token_hash is null)
        """,
    ),
    // A build from before caps would ignore one, and erase it when it saved the draft.
    db.step("rules_may_have_a_cap", "select 1 as rules_may_have_a_cap").block_rollback(),
  ]
}
