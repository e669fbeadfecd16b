// The tables.
import server/db

pub type Migrations {}

// At startup the server runs any of these that it hasn't run before. To change a table, add a step
// at the end, and never edit one that has run.
pub Migrations is db.Schema {
  steps = [
    // Another app has another id, so neither starts on the other's database. Only change it if you
    // copy this project to begin a new app.
    db.app_id("de244163caae6ea8"),
    db.step(
      "create_island",
      "create table island (code text primary key, name text not null, token_hash bytea unique)",
    ),
    db.step(
      "create_card",
      """
        create table card (
          island text not null references island,
          serial text not null,
          arrived date not null,
          departed date not null,
          party_size integer not null check (party_size between 1 and 10000),
          home_country text not null,
          previous_port text not null check (previous_port <> island),
          next_port text not null check (next_port <> island),
          primary key (island, serial),
          constraint stay_length check (departed - arrived between 0 and 366))
        """,
    ),
    db.step(
      "index_card_dates",
      """
        create index card_by_arrival on card (arrived, island, serial);
        create index card_by_cohort on card (home_country, party_size, arrived, departed)
        """,
    ),
    // The saved cards have no details, so the checks needn't lock the table to read them.
    db.step(
      "add_card_details",
      """
        alter table card
          add birth_year integer, add arrived_by text, add departed_by text,
          add constraint birth_year_range
            check (birth_year between 1800 and extract(year from arrived)) not valid,
          add constraint passage_form
            check (arrived_by ~ '^[A-Z0-9]\{1,16}$' and departed_by ~ '^[A-Z0-9]\{1,16}$') not valid
        """,
    ),
    // Each statement that changes cards leaves a row with the days of their stays, both before and
    // after. Rows are only added, since units that shared a counter would conflict over it.
    db.step(
      "create_card_change",
      """
        create table card_change (days datemultirange not null);
        create index card_change_by_days on card_change using gist (days);

        create function note_stays() returns trigger language plpgsql as $$ begin
          insert into card_change
            select range_agg(daterange(arrived, departed, '[]')) from stays having count(*) > 0;
          return null;
        end $$;
        create trigger card_added after insert on card
          referencing new table as stays execute function note_stays();
        create trigger card_removed after delete on card
          referencing old table as stays execute function note_stays();

        create function note_corrections() returns trigger language plpgsql as $$ begin
          insert into card_change
            select range_agg(daterange(arrived, departed, '[]'))
            from ((table earlier except table later) union (table later except table earlier)) stays
            having count(*) > 0;
          return null;
        end $$;
        create trigger card_corrected after update on card
          referencing old table as earlier new table as later execute function note_corrections()
        """,
    ),
    // A card from an island that's registered as GB may have had UK as a port. It's kept, so the
    // check on ports is lifted for the update, and then only covers later writes.
    db.step(
      "refuse_uk",
      """
        alter table card
          drop constraint card_check, drop constraint card_check1,
          add constraint no_uk
            check ('UK' not in (home_country, previous_port, next_port)) not valid
        """,
    ),
    db.step(
      "respell_uk",
      """
        update card
        set home_country = case home_country when 'UK' then 'GB' else home_country end,
          previous_port = case previous_port when 'UK' then 'GB' else previous_port end,
          next_port = case next_port when 'UK' then 'GB' else next_port end
        where 'UK' in (home_country, previous_port, next_port)
        """,
    ),
    db.step(
      "refuse_own_port",
      """
        alter table card
          add constraint no_own_port check (island not in (previous_port, next_port)) not valid
        """,
    ),
    db.step(
      "create_withdrawal",
      """
        create table withdrawal (
          island text not null references island,
          serial text not null,
          primary key (island, serial))
        """,
    ),
  ]
}
