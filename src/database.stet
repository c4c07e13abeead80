// The tables, and the rules that the database keeps whichever route writes to them. This comment
// says what holds today, so change it with each new step. The steps are the history of how a
// database gets there.
//
// Each table's key comes before the semicolon, and a column with a `?` may be null.
//
//     account         name; role, token_hash?
//     building        code; district, village, square, latitude, longitude, verdict, picture
//     vote            building, volunteer; answer
//     ruling          building; answer, validator, ruled_at
//     picture         code; reason, squares, reopened
//     latest_picture  square; picture
//     aftershock      square, picture;
//     earlier         building, number; picture, verdict, votes, answer?, validator?, ruled_at?
//
// `vote` and `ruling` have only those that haven't been set aside. `earlier` has how a building
// stood as each of its pictures was replaced. Buildings are also indexed by square, and by district
// and village. Their codes and places sort by bytes.
//
// The database checks these on every write:
// - A building's verdict follows from its votes and ruling, as in verdict.reach. The function
//   `check_verdict` checks that at the commit, and refuses to let `vote` or `ruling` be truncated.
// - A building whose picture changes keeps its verdict, or else becomes unseen and wasn't
//   destroyed.
// - A row of `earlier` is never changed or deleted, and has all of a ruling or none of it.
// - No two accounts have one token, and no recorded picture has the code `first`.
// - Outside `earlier`, each role, answer, verdict and reason is one of the known ones.
// - A vote or a ruling has a building and an account that exist, a row of `earlier` has a building,
//   and a row of `latest_picture` or `aftershock` has a recorded picture.
//
// The two rules named `verdict_follows_…` and the pause in grading are gone. Later steps drop them.
import server/db
import server/db_rules

pub type Migrations {}

// At startup the server runs any of these that it hasn't run before. To change a table, add a step
// at the end, and never edit one that has run.
pub Migrations is db.Schema {
  steps = [
    // Another app has another id, so neither starts on the other's database. Only change it if you
    // copy this project to begin a new app.
    db.app_id("106695314be152e1"),
    db.step(
      "create_account",
      """
        create table account (
          name text primary key,
          role text not null check (role in ('volunteer', 'validator', 'coordinator')),
          token_hash bytea unique)
        """,
    ),
    db.step(
      "create_building",
      """
        create table building (
          code text collate "C" primary key,
          district text collate "C" not null,
          village text collate "C" not null,
          square text collate "C" not null,
          latitude float8 not null,
          longitude float8 not null,
          verdict text not null default 'unseen' check (verdict in
            ('unseen', 'disputed', 'obscured', 'undamaged', 'minor', 'major', 'destroyed')));
        create index building_by_village on building (district, village);
        create index building_by_square on building (square)
        """,
    ),
    db.step(
      "create_vote",
      """
        create table vote (
          building text collate "C" not null references building,
          volunteer text not null references account,
          answer text not null check (answer in
            ('obscured', 'undamaged', 'minor', 'major', 'destroyed')),
          constraint one_vote_each primary key (building, volunteer))
        """,
    ),
    db.step(
      "create_ruling",
      """
        create table ruling (
          building text collate "C" primary key references building,
          answer text not null check (answer in
            ('obscured', 'undamaged', 'minor', 'major', 'destroyed')),
          validator text not null references account,
          ruled_at timestamptz not null)
        """,
    ),
    // This one is replaced below.
    db_rules.always(
      "verdict_follows_evidence",
      "building",
      """
        verdict = coalesce(
          (select answer from ruling where ruling.building = building.code),
          (select answer from vote where vote.building = building.code group by answer
            having 2 * count(*) > (select count(*) from vote cast_vote where cast_vote.building = building.code)),
          case when exists (select 1 from vote where vote.building = building.code)
            then 'disputed' else 'unseen' end)
        """,
    ),
    // An older build grades a building by one vote, and moves one unasked, so it mustn't start. If
    // one that's still serving saved such a grade after the repair, the new rule couldn't be added.
    db.step(
      "pause_grading",
      """
        create function grading_is_paused() returns trigger language plpgsql
          as 'begin raise exception ''grading is paused for an upgrade''; end';
        create trigger paused before insert or update or delete on vote
          execute function grading_is_paused();
        create trigger paused before insert or update or delete on ruling
          execute function grading_is_paused()
        """,
    ).block_rollback(),
    db_rules.drop("verdict_follows_evidence"),
    db.step(
      "one_vote_is_unseen",
      """
        update building set verdict = 'unseen'
        where code in (select building from vote group by building having count(*) = 1)
          and not exists (select 1 from ruling where ruling.building = building.code)
        """,
    ),
    // This one is replaced below too, by check_verdict.
    db_rules.always(
      "verdict_follows_enough_evidence",
      "building",
      """
        verdict = coalesce(
          (select answer from ruling where ruling.building = building.code),
          (select answer from vote where vote.building = building.code group by answer
            having count(*) >= 2
              and 2 * count(*) > (select count(*) from vote cast_vote where cast_vote.building = building.code)),
          case when (select count(*) from vote where vote.building = building.code) >= 2
            then 'disputed' else 'unseen' end)
        """,
    ),
    db.step("resume_grading", "drop function grading_is_paused cascade"),
    // An older build would take a vote or a ruling from any picture, so it mustn't start.
    db.step(
      "add_building_picture",
      "alter table building add column picture text not null default 'first'",
    ).block_rollback(),
    db.step(
      "create_picture",
      """
        create table picture (
          code text primary key check (code <> 'first'),
          reason text not null check (reason in ('clearer', 'aftershock')),
          squares text[] not null,
          reopened bigint not null)
        """,
    ),
    db.step(
      "create_latest_picture",
      """
        create table latest_picture (
          square text collate "C" primary key,
          picture text not null references picture)
        """,
    ),
    // A row is numbered while its building is locked, so each building's are in order.
    db.step(
      "create_earlier",
      """
        create table earlier (
          building text collate "C" not null references building,
          number bigserial,
          picture text not null,
          verdict text not null,
          votes text[] not null,
          answer text,
          validator text,
          ruled_at timestamptz,
          primary key (building, number),
          constraint whole_ruling check (num_nulls(answer, validator, ruled_at) in (0, 3)))
        """,
    ),
    db_rules.on_update("earlier_is_never_changed", "earlier", "false"),
    db_rules.on_delete("earlier_is_never_deleted", "earlier", "false"),
    // So a picture never narrows a range, or changes its low end.
    db_rules.on_update(
      "picture_only_reopens",
      "building",
      """
        new.picture = old.picture or new.verdict = old.verdict
          or (new.verdict = 'unseen' and old.verdict <> 'destroyed')
        """,
    ),
    // An older build would move a building into a shaken square as it is, so it mustn't start.
    db.step(
      "create_aftershock",
      """
        create table aftershock (
          square text collate "C" not null,
          picture text not null references picture,
          primary key (square, picture));
        insert into aftershock select unnest(squares), code from picture where reason = 'aftershock'
        """,
    ).block_rollback(),
    // A saved verdict is what every tally counts. This states verdict.reach a second time, so that
    // no route and no other program can leave one stale.
    //
    // It isn't a db_rules.always, since those take turns by a short hash of the building's code,
    // and a large picture would hold the turns of buildings all over the map. Here the turn is the
    // building's own row. That's written and not just locked, so that a transaction with an older
    // snapshot fails. The settings keep a plan that's made for empty tables from scanning full
    // ones.
    db.step(
      "create_check_verdict",
      """
        create function check_verdict() returns trigger language plpgsql
          set search_path from current set enable_seqscan = off set jit = off
          set plan_cache_mode = force_generic_plan
        as $$
        declare
          codes text[];
        begin
          if tg_op = 'TRUNCATE' then
            raise 'verdicts follow from this table, so delete its rows instead';
          elsif tg_table_name = 'building' then
            codes := array[new.code];
          else
            codes := array[old.building, new.building];
          end if;

          update building set verdict = verdict
          where code = any(codes) and xmin <> pg_current_xact_id()::xid;

          if exists (select 1 from building where code = any(codes) and verdict <> coalesce(
            (select answer from ruling where ruling.building = building.code),
            (select answer from vote where vote.building = building.code group by answer
              having count(*) >= 2
                and 2 * count(*) > (select count(*) from vote cast_vote where cast_vote.building = building.code)),
            case when (select count(*) from vote where vote.building = building.code) >= 2
              then 'disputed' else 'unseen' end))
          then
            raise 'a verdict would not follow from its votes and ruling';
          end if;
          return null;
        end $$
        """,
    ),
    db.step(
      "check_verdict_on_building",
      """
        create constraint trigger new_verdict_follows after insert on building
          initially deferred for each row execute function check_verdict();
        create constraint trigger verdict_follows after update on building
          initially deferred for each row when ((old.code, old.verdict) <> (new.code, new.verdict))
          execute function check_verdict()
        """,
    ),
    db.step(
      "check_verdict_on_vote",
      """
        create constraint trigger verdict_follows after insert or update or delete on vote
          initially deferred for each row execute function check_verdict();
        create trigger never_truncated before truncate on vote execute function check_verdict()
        """,
    ),
    db.step(
      "check_verdict_on_ruling",
      """
        create constraint trigger verdict_follows after insert or update or delete on ruling
          initially deferred for each row execute function check_verdict();
        create trigger never_truncated before truncate on ruling execute function check_verdict()
        """,
    ),
    db_rules.drop("verdict_follows_enough_evidence"),
  ]
}
