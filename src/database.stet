// The tables. Every statement in the program is checked against them.
import server/db
import server/db_rules
import server/idempotency_sql
import server/session_sql

pub type Migrations {}

// At startup the server runs any of these that it hasn't run before. To change a table, add a step
// at the end, and never edit one that has run. So a rule that has been dropped is still listed,
// under a comment that begins with "Dropped". Every other rule is in force.
pub Migrations is db.Schema {
  steps = [
    db.app_id("98b8784ea2874343"),
    session_sql.create_table,
    // Rulings name their officials for good, so one who is removed only loses their password.
    db.step(
      "create_official",
      """
        create table official (
          name text primary key,
          role text not null check (role in ('judge', 'referee', 'head_referee')),
          password_hash text);
        create unique index one_head_referee on official (role) where role = 'head_referee'
        """,
    ),
    idempotency_sql.create_table,
    db.step(
      "create_meet",
      """
        create table meet (
          id bigserial primary key,
          name text not null,
          tolerance bigint not null check (tolerance >= 0))
        """,
    ),
    db_rules.on_update("tolerance_is_fixed", "meet", "new.tolerance = old.tolerance"),
    db.step(
      "create_relay",
      """
        create table relay (
          id bigserial primary key,
          meet_id bigint not null references meet,
          event int not null,
          heat int not null,
          lane int not null,
          team text not null,
          legs int not null check (legs >= 2),
          unique (meet_id, event, heat, lane))
        """,
    ),
    db.step(
      "create_exchange",
      """
        create table exchange (
          id bigserial primary key,
          relay_id bigint not null references relay,
          number int not null,
          touch bigint check (touch >= 0),
          departure bigint check (departure >= 0),
          pad_failed boolean not null,
          ruling text not null check (ruling in ('legal', 'early', 'referred')),
          recorded_by text not null references official,
          recorded_at timestamptz not null default now(),
          unique (relay_id, number),
          constraint bad_readings_are_referred
            check ((ruling = 'referred') = (pad_failed or touch is null or departure is null)))
        """,
    ),
    // Dropped below. `exchange_stays_between_legs` has taken its place.
    db_rules.on_insert(
      "exchange_is_between_legs",
      "exchange",
      """
        new.number >= 1 and new.number < (select legs from relay where id = new.relay_id)
        """,
    ),
    db_rules.on_update(
      "ruling_is_fixed",
      "exchange",
      """
        (new.relay_id, new.number, new.touch, new.departure, new.pad_failed, new.ruling,
          new.recorded_by, new.recorded_at)
        is not distinct from
        (old.relay_id, old.number, old.touch, old.departure, old.pad_failed, old.ruling,
          old.recorded_by, old.recorded_at)
        """,
    ),
    db_rules.on_delete("exchange_is_kept", "exchange", "false"),
    db.step(
      "create_review",
      """
        create table review (
          id bigserial primary key,
          exchange_id bigint not null references exchange,
          number int not null check (number >= 1),
          verdict text not null check (verdict in ('legal', 'early')),
          reason text not null check (reason <> ''),
          referee text not null references official,
          reviewed_at timestamptz not null default now(),
          unique (exchange_id, number))
        """,
    ),
    db_rules.on_update("review_is_fixed", "review", "false"),
    db_rules.on_delete("review_is_kept", "review", "false"),
    db.step(
      "add_exchange_doubt",
      """
        alter table exchange
          add column doubt text,
          add column doubted_by text references official,
          add check ((doubt is null) = (doubted_by is null));
        create index exchange_for_review on exchange (id)
          where ruling = 'referred' or doubt is not null
        """,
    ),
    // Dropped below. `relay_keeps_its_meet` and `final_entries_are_fixed` have taken its place.
    db_rules.on_update("relay_is_fixed", "relay", "false"),
    db_rules.on_delete("relay_is_kept", "relay", "false"),
    db_rules.on_update(
      "doubt_is_kept",
      "exchange",
      """
        old.doubt is null
        or (new.doubt, new.doubted_by) is not distinct from (old.doubt, old.doubted_by)
        """,
    ),
    db_rules.on_update(
      "doubt_comes_before_reviews",
      "exchange",
      """
        new.doubt is not distinct from old.doubt
        or not exists (select 1 from review where exchange_id = new.id)
        """,
    ),
    // This states the spec's rule apart from `rulings.rule`, so that one slip can't change both.
    // With db_rules, its join would make all recordings take turns, at a third of the speed. It
    // needs no lock, since an exchange's readings, its meet and the tolerance never change.
    db.step(
      "ruling_follows_readings",
      """
        create function check_ruling() returns trigger language plpgsql as $$
        begin
          if ((new.ruling = 'early') = (new.touch - new.departure > (
            select meet.tolerance from relay join meet on meet.id = relay.meet_id
            where relay.id = new.relay_id))) is not true
          then
            raise using errcode = '23R01', constraint = 'ruling_follows_readings',
              message = 'the ruling is not the one that the readings and the tolerance give';
          end if;
          return null;
        end $$;
        create trigger ruling_follows_readings after insert on exchange
          for each row when (new.ruling <> 'referred') execute function check_ruling()
        """,
    ),
    // An honest request can break this one, if its referee is removed while it runs.
    db_rules.on_insert(
      "review_is_by_referee",
      "review",
      """
        exists (select 1 from official where name = new.referee
          and role in ('referee', 'head_referee') and password_hash is not null)
        """,
      message: "only a current referee can review an exchange",
    ),
    // After a gap, a later review would get a lower number, and so wouldn't be the one that counts.
    db_rules.on_insert(
      "reviews_have_no_gaps",
      "review",
      "new.number <= (select count(*) from review where exchange_id = new.exchange_id)",
    ),
    db.step(
      "create_finish",
      """
        create table finish (
          id bigserial primary key,
          relay_id bigint not null unique references relay,
          time bigint check (time > 0),
          no_time text check (no_time in ('scratched', 'did_not_finish')),
          recorded_by text not null references official,
          recorded_at timestamptz not null default now(),
          constraint finish_has_one_answer check ((time is null) <> (no_time is null)))
        """,
    ),
    db_rules.on_update("finish_is_fixed", "finish", "false"),
    db_rules.on_delete("finish_is_kept", "finish", "false"),
    db.step(
      "create_correction",
      """
        create table correction (
          id bigserial primary key,
          relay_id bigint not null references finish (relay_id),
          number int not null check (number >= 1),
          time bigint check (time > 0),
          no_time text check (no_time in ('scratched', 'did_not_finish')),
          reason text not null check (reason <> ''),
          referee text not null references official,
          corrected_at timestamptz not null default now(),
          unique (relay_id, number),
          constraint correction_has_one_answer check ((time is null) <> (no_time is null)))
        """,
    ),
    db_rules.on_update("correction_is_fixed", "correction", "false"),
    db_rules.on_delete("correction_is_kept", "correction", "false"),
    db_rules.on_insert(
      "corrections_have_no_gaps",
      "correction",
      "new.number <= (select count(*) from correction where relay_id = new.relay_id)",
    ),
    // An event has no row of its own. It's final if the last of these says so.
    db.step(
      "create_status_change",
      """
        create table status_change (
          id bigserial primary key,
          meet_id bigint not null references meet,
          event int not null,
          number int not null check (number >= 1),
          action text not null check (action in ('made_final', 'reopened')),
          reason text check (reason <> ''),
          referee text not null references official,
          changed_at timestamptz not null default now(),
          unique (meet_id, event, number),
          constraint actions_take_turns check ((action = 'made_final') = (number % 2 = 1)),
          constraint reopening_has_reason check ((action = 'reopened') = (reason is not null)))
        """,
    ),
    db_rules.on_update("status_change_is_fixed", "status_change", "false"),
    db_rules.on_delete("status_change_is_kept", "status_change", "false"),
    db_rules.on_insert(
      "status_changes_have_no_gaps",
      "status_change",
      """
        new.number <= (select count(*) from status_change
          where meet_id = new.meet_id and event = new.event)
        """,
    ),
    // The routes check this first, to give their own refusal. This covers any other writer, such as
    // a copy of an older build. It's a trigger for the same reason as `ruling_follows_readings`. It
    // takes no lock, so in a race it only stops a writer that's serializable, as the server is.
    db.step(
      "final_event_is_fixed",
      """
        create function check_event_is_open() returns trigger language plpgsql as $$
        declare changed relay;
        begin
          if tg_table_name = 'relay' then
            changed := new;
          elsif tg_table_name = 'review' then
            select * into changed from relay
            where id = (select relay_id from exchange where id = new.exchange_id);
          else
            select * into changed from relay where id = new.relay_id;
          end if;
          if 'made_final' = (select action from status_change
            where meet_id = changed.meet_id and event = changed.event order by number desc limit 1)
          then
            raise using errcode = '23R01', constraint = 'final_event_is_fixed',
              message = 'the event is final';
          end if;
          return null;
        end $$;
        create trigger final_event_is_fixed after insert on relay
          for each row execute function check_event_is_open();
        create trigger final_event_is_fixed after insert or update on exchange
          for each row execute function check_event_is_open();
        create trigger final_event_is_fixed after insert on review
          for each row execute function check_event_is_open();
        create trigger final_event_is_fixed after insert on finish
          for each row execute function check_event_is_open();
        create trigger final_event_is_fixed after insert on correction
          for each row execute function check_event_is_open()
        """,
    ),
    // Dropped below. `relay_keeps_its_meet` and `exchange_stays_between_legs` have taken its place.
    db_rules.on_update(
      "relay_keeps_meet_and_legs",
      "relay",
      "(new.id, new.meet_id, new.legs) = (old.id, old.meet_id, old.legs)",
    ),
    // An entry can be corrected, but not in a final event. This is a trigger like
    // `final_event_is_fixed`, since db_rules would slow down making final.
    db.step(
      "final_entries_are_fixed",
      """
        create function check_events_are_open() returns trigger language plpgsql as $$
        begin
          if 'made_final' in (select distinct on (event) action from status_change
            where meet_id = old.meet_id and event in (old.event, new.event)
            order by event, number desc)
          then
            raise using errcode = '23R01', constraint = 'final_entries_are_fixed',
              message = 'the event is final';
          end if;
          return null;
        end $$;
        create trigger final_entries_are_fixed after update on relay
          for each row execute function check_events_are_open()
        """,
    ),
    db_rules.drop("relay_is_fixed"),
    // Until this step, a late pad report was only kept as a doubt in these words. The column starts
    // as a generated one, since `final_event_is_fixed` would refuse an update that filled it.
    db.step(
      "add_exchange_pad_report",
      """
        alter table exchange add column pad_reported_by text generated always as
          (case when doubt = 'The pad was reported failed.' and not pad_failed then doubted_by end)
          stored;
        alter table exchange
          alter column pad_reported_by drop expression,
          add foreign key (pad_reported_by) references official,
          add column reviews_before_pad_report int check (reviews_before_pad_report >= 0),
          add check (reviews_before_pad_report is null or pad_reported_by is not null);
        drop index exchange_for_review;
        create index exchange_for_review on exchange (id)
          where ruling = 'referred' or doubt is not null or pad_reported_by is not null
        """,
    ),
    db_rules.on_update(
      "pad_report_is_kept",
      "exchange",
      """
        old.pad_reported_by is null
        or (new.pad_reported_by, new.reviews_before_pad_report)
          is not distinct from (old.pad_reported_by, old.reviews_before_pad_report)
        """,
    ),
    // Unlike the two that are then dropped, these allow for a correction of a relay's legs.
    db_rules.on_update(
      "relay_keeps_its_meet",
      "relay",
      "(new.id, new.meet_id) = (old.id, old.meet_id)",
    ),
    db_rules.always(
      "exchange_stays_between_legs",
      "exchange",
      "number >= 1 and number < (select legs from relay where relay.id = exchange.relay_id)",
    ),
    db_rules.drop("relay_keeps_meet_and_legs"),
    db_rules.drop("exchange_is_between_legs"),
  ]
}
