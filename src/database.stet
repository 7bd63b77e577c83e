// The tables. Every statement in the program is checked against them.
import server/db
import server/db_rules

pub type Migrations {}

// At startup the server runs any of these that it hasn't run before. To change a table, add a step
// at the end, and never edit one that has run.
pub Migrations is db.Schema {
  steps = [
    // Another app has another id, so neither starts on the other's database.
    db.app_id("5cecb72c0c9bd7d2"),
    db.step(
      "create_gallery",
      """
        create table gallery (
          id bigserial primary key,
          name text not null unique,
          time_zone text not null,
          idle_seconds integer not null check (idle_seconds between 1 and 3600))
        """,
    ),
    db.step(
      "create_account",
      """
        create table account (
          id bigserial primary key,
          name text not null unique,
          role text not null check (role in ('curator', 'designer', 'admin')),
          token_hash bytea unique)
        """,
    ),
    db.step(
      "create_story",
      """
        create table story (
          id bigserial primary key,
          title text not null unique,
          length_seconds integer not null check (length_seconds between 1 and 86400))
        """,
    ),
    db.step(
      "create_touch_table",
      """
        create table touch_table (
          id bigserial primary key,
          gallery_id bigint not null references gallery,
          name text not null,
          seats integer not null check (seats between 1 and 64),
          token_hash bytea unique,
          unique (gallery_id, name))
        """,
    ),
    db.step(
      "create_tap",
      """
        create table tap (
          table_id bigint not null references touch_table,
          number bigint not null,
          seat integer not null,
          at timestamptz not null,
          action text not null check (action in ('open', 'progress', 'close', 'touch')),
          story_id bigint references story,
          percent integer check (percent between 0 and 100),
          primary key (table_id, number),
          check ((story_id is not null) = (action in ('open', 'progress'))),
          check ((percent is not null) = (action = 'progress')));
        create index tap_by_seat on tap (table_id, seat, at, number)
        """,
    ),
    db.step(
      "create_layout",
      """
        create table layout (
          id bigserial primary key,
          table_id bigint not null references touch_table,
          starts_at timestamptz not null,
          unique (table_id, starts_at));
        create table tile (
          layout_id bigint not null references layout on delete cascade,
          position text not null,
          story_id bigint not null references story,
          primary key (layout_id, position),
          unique (layout_id, story_id))
        """,
    ),
    db.step("create_holiday", "create table holiday (day date primary key)"),

    // Visits are rebuilt from taps, so one that changed or went would change past reports.
    db_rules.on_update("tap_never_changes", "tap", "false").ignorable(),
    db_rules.on_delete("tap_is_never_deleted", "tap", "false").ignorable(),

    db.step(
      "create_schedule",
      """
        create table schedule (
          gallery_id bigint not null references gallery,
          starts_on date not null,
          periods jsonb not null,
          primary key (gallery_id, starts_on))
        """,
    ),
    db.step(
      "create_exclusion",
      """
        create table exclusion (
          id bigserial primary key,
          gallery_id bigint not null references gallery,
          starts_at timestamptz not null,
          ends_at timestamptz not null check (ends_at > starts_at),
          reason text not null,
          table_id bigint references touch_table,
          seat integer check (seat is null or (seat >= 1 and table_id is not null)));
        create unique index exclusion_once
          on exclusion (gallery_id, ends_at, starts_at, coalesce(table_id, 0), coalesce(seat, 0))
        """,
    ),

    // The old rows are checked in a step of their own, which doesn't hold up uploads.
    db.step(
      "allow_reset",
      """
        alter table tap
          drop constraint tap_action_check,
          add constraint tap_action_check
            check (action in ('open', 'progress', 'close', 'touch', 'reset')) not valid
        """,
    ),
    db.step("validate_tap_action", "alter table tap validate constraint tap_action_check"),

    // Without this, finding a table's first reset would read all of its taps.
    db.step(
      "index_resets",
      "create index concurrently if not exists reset_by_table on tap (table_id, at) where action = 'reset'",
    ),
  ]
}
