// The tables, and the rules that the database keeps whichever route or program writes to them.
import server/db
import server/db_rules
import server/idempotency_sql

pub type Migrations {}

// At startup the server runs any of these that it hasn't run before. To change a table, add a step
// at the end, and never edit one that has run. For a rule that spans rows, such as a total, add a
// step from server/db_rules.
pub Migrations is db.Schema {
  steps = [
    // Another app has another id, so neither starts on the other's database. Only change it if you
    // copy this project to begin a new app.
    db.app_id("8fca0169fabffda3"),
    idempotency_sql.create_table,
    db.step(
      "create_stall",
      """
        create table stall (
          id bigserial primary key,
          name text not null,
          price numeric(7, 2) not null check (price >= 0),
          storage bigint not null check (storage >= 0))
        """,
    ),
    db.step(
      "create_account",
      """
        create table account (
          id bigserial primary key,
          name text not null,
          role text not null,
          stall_id bigint references stall,
          token_hash bytea unique,
          check ((role = 'stall') = (stall_id is not null)));
        insert into account (name, role) values ('admin', 'office')
        """,
    ),
    db.step(
      "add_pattern",
      """
        alter table stall
          add monday bigint not null default 0 check (monday >= 0),
          add tuesday bigint not null default 0 check (tuesday >= 0),
          add wednesday bigint not null default 0 check (wednesday >= 0),
          add thursday bigint not null default 0 check (thursday >= 0),
          add friday bigint not null default 0 check (friday >= 0),
          add saturday bigint not null default 0 check (saturday >= 0),
          add sunday bigint not null default 0 check (sunday >= 0)
        """,
    ),
    db.step(
      "create_adjustment",
      """
        create table adjustment (
          stall_id bigint not null references stall,
          kind text not null check (kind in ('change', 'extra')),
          date date not null,
          cups bigint not null check (cups >= 0),
          primary key (stall_id, kind, date))
        """,
    ),
    db.step(
      "create_pause",
      """
        create table pause (
          stall_id bigint not null references stall,
          first_day date not null,
          last_day date check (last_day >= first_day),
          primary key (stall_id, first_day))
        """,
    ),
    db.step(
      "create_stock",
      """
        create table firing (
          id bigserial primary key,
          date date not null,
          cups bigint not null check (cups >= 0));
        create table stock (
          is_only_row boolean primary key default true check (is_only_row),
          cups bigint not null check (cups >= 0));
        insert into stock (cups) values (0)
        """,
    ),
    db.step(
      "create_round",
      """
        alter table stall
          add owed_free bigint not null default 0 check (owed_free >= 0),
          add owed_chargeable bigint not null default 0 check (owed_chargeable >= 0);
        create table round (date date primary key);
        create table delivery (
          date date not null references round,
          stall_id bigint not null references stall,
          price numeric(7, 2) not null,
          storage bigint not null,
          ordered bigint not null,
          share bigint not null check (share between 0 and ordered),
          free_makeup bigint not null check (free_makeup >= 0),
          chargeable_makeup bigint not null check (chargeable_makeup >= 0),
          sent bigint not null generated always as (share + free_makeup + chargeable_makeup) stored,
          sound bigint check (sound >= 0),
          broken bigint check (broken >= 0),
          billed bigint check (billed >= 0),
          awaits_count boolean not null generated always as
            (sound is null and share + free_makeup + chargeable_makeup > 0) stored,
          primary key (date, stall_id),
          constraint makeup_fits_storage check (sent = share or sent <= storage),
          constraint count_fits_load check
            ((sound is null) = (broken is null) and sound + broken <= sent));
        create index delivery_by_stall on delivery (stall_id, date);
        create index delivery_awaiting_count on delivery (stall_id, date) where awaits_count
        """,
    ),
    db.step("add_counted_by", "alter table delivery add counted_by bigint references account"),

    // `bill_is_for_own_deliveries` replaces this step's `bill_by_stall` and its key on `bill_id`.
    db.step(
      "create_bill",
      """
        create table billed_week (week date primary key check (extract(isodow from week) = 1));
        create table bill (
          id bigserial primary key,
          stall_id bigint not null references stall,
          week date not null references billed_week,
          cups bigint not null,
          amount numeric(19, 2) not null,
          constraint billed_once unique (week, stall_id));
        create index bill_by_stall on bill (stall_id, id);
        alter table delivery
          add bill_id bigint references bill,
          add constraint billed_on_a_bill check ((bill_id is null) = (billed is null));
        create index delivery_by_bill on delivery (bill_id)
        """,
    ),
    db_rules.on_update(
      "delivery_is_billed_once",
      "delivery",
      "old.bill_id is null or (new.bill_id = old.bill_id and new.billed = old.billed)",
    ),
    db_rules.on_update(
      "only_sound_cups_are_billed",
      "delivery",
      "old.billed is not null or new.billed is null or new.billed <= greatest(new.sound - new.free_makeup, 0)",
    ),
    db_rules.on_delete("counted_delivery_is_kept", "delivery", "old.sound is null"),
    db_rules.on_update("bill_is_final", "bill", "false"),

    // A later step drops this rule, for `bill_adds_up_with_credit`.
    db_rules.always(
      "bill_adds_up",
      "bill",
      """
        cups = (select sum(billed) from delivery where bill_id = bill.id)
        and amount = (select sum(billed * price) from delivery where bill_id = bill.id)
        """,
    ),

    // Triggers keep the sum of what each stall's deliveries add to its cups owed, by the equations
    // in src/ledger.stet. A rule could add up the deliveries itself, but with three years of them
    // that makes a round a hundred times as slow.
    //
    // Later steps replace two of these functions. Today's `follow_stall` is in `add_cups_given_up`,
    // and today's `adds_free` is in `create_credit`.
    db.step(
      "create_owed_by_deliveries",
      """
        create function cups_charged(d delivery) returns bigint immutable
          return coalesce(d.billed, greatest(coalesce(d.sound, d.sent) - d.free_makeup, 0));
        create function adds_free(d delivery) returns bigint immutable
          return cups_charged(d) - coalesce(d.sound, d.sent);
        create function adds_chargeable(d delivery) returns bigint immutable
          return d.ordered - cups_charged(d);

        create table owed_by_deliveries (
          stall_id bigint primary key,
          free bigint not null default 0,
          chargeable bigint not null default 0,
          unique (stall_id, free, chargeable));

        create function follow_stall() returns trigger language plpgsql as $$
        begin
          insert into owed_by_deliveries (stall_id) values (new.id);
          return null;
        end $$;
        create trigger follow_stall after insert on stall
          for each row execute function follow_stall();

        -- An insert's `old` and a delete's `new` are null, which fails each of these tests.
        create function follow_delivery() returns trigger language plpgsql as $$
        begin
          if (old.stall_id, adds_free(old), adds_chargeable(old))
              = (new.stall_id, adds_free(new), adds_chargeable(new)) then
            return null;
          end if;
          if adds_free(old) <> 0 or adds_chargeable(old) <> 0 then
            update owed_by_deliveries
            set free = free - adds_free(old), chargeable = chargeable - adds_chargeable(old)
            where stall_id = old.stall_id;
          end if;
          if adds_free(new) <> 0 or adds_chargeable(new) <> 0 then
            update owed_by_deliveries
            set free = free + adds_free(new), chargeable = chargeable + adds_chargeable(new)
            where stall_id = new.stall_id;
          end if;
          return null;
        end $$;
        create trigger follow_delivery after insert or update or delete on delivery
          for each row execute function follow_delivery();

        insert into owed_by_deliveries
        select stall.id, coalesce(sum(adds_free(d)), 0), coalesce(sum(adds_chargeable(d)), 0)
        from stall left join delivery d on d.stall_id = stall.id group by stall.id
        """,
    ),

    // At each commit, a stall's cups owed have to equal those sums. A foreign key checks that much
    // faster than a step from db_rules does.
    db.step(
      "owed_adds_up",
      """
        alter table stall add constraint owed_adds_up
          foreign key (id, owed_free, owed_chargeable)
          references owed_by_deliveries (stall_id, free, chargeable) deferrable initially deferred
        """,
    ),

    // An older build saves neither a round's cups nor a stocktake. The first stocktake here stands
    // for all of those that it took.
    db.step(
      "create_stocktake",
      """
        alter table round add cups bigint;
        update round set cups = (select coalesce(sum(sent), 0) from delivery where date = round.date);
        alter table round alter cups set not null;
        create table stocktake (
          id bigserial primary key,
          date date not null,
          correction bigint not null);
        insert into stocktake (date, correction)
        select current_date, cups
          - (select coalesce(sum(cups), 0) from firing) + (select coalesce(sum(cups), 0) from round)
        from stock
        """,
    ).block_rollback(),
    db_rules.always(
      "round_adds_up",
      "round",
      "cups = (select coalesce(sum(sent), 0) from delivery where date = round.date)",
    ),
    db_rules.always(
      "stock_adds_up",
      "stock",
      """
        cups = (select coalesce(sum(cups), 0) from firing)
          + (select coalesce(sum(correction), 0) from stocktake)
          - (select coalesce(sum(cups), 0) from round)
        """,
    ),
    db.step(
      "bill_is_for_own_deliveries",
      """
        alter table bill add unique (stall_id, id);
        drop index bill_by_stall;
        alter table delivery
          drop constraint delivery_bill_id_fkey,
          add constraint delivery_bill_id_fkey
            foreign key (stall_id, bill_id) references bill (stall_id, id)
        """,
    ),

    // `only_sound_cups_are_billed` only looks at updates.
    db_rules.on_insert("delivery_starts_unbilled", "delivery", "new.billed is null"),

    // The admin's only token is ADMIN_TOKEN. A stored one would go on working after that's changed.
    db.step(
      "admin_has_no_stored_token",
      """
        update account set token_hash = null where id = 1;
        alter table account
          add constraint admin_has_no_stored_token check (id <> 1 or token_hash is null)
        """,
    ),

    // A round keeps the id of the last stocktake before it. An older build only saved their dates,
    // so its rows go by the age of the transactions that wrote them.
    db.step(
      "add_last_stocktake",
      """
        create function last_stocktake() returns bigint stable
          return (select coalesce(max(id), 0) from stocktake);
        alter table round add last_stocktake bigint not null default last_stocktake();
        update round set last_stocktake =
          (select coalesce(max(id), 0) from stocktake where age(stocktake.xmin) > age(round.xmin))
        """,
    ),

    // What a stocktake found stays true when an earlier round is undone, so its correction takes up
    // that round's cups. `stock_adds_up` then refuses to have them back in the stock as well.
    db.step(
      "stocktake_outlasts_recall",
      """
        create function follow_recall() returns trigger language plpgsql as $$
        begin
          update stocktake set correction = correction - old.cups
          where id = (select min(id) from stocktake where id > old.last_stocktake);
          return null;
        end $$;
        create trigger follow_recall after delete on round
          for each row execute function follow_recall()
        """,
    ).block_rollback(),

    // Cups that are given up come off the sum that `owed_adds_up` holds the chargeable ones to. An
    // older build would refuse the corrections that take them back.
    db.step(
      "add_cups_given_up",
      """
        alter table stall add cups_given_up bigint not null default 0 check (cups_given_up >= 0);

        create or replace function follow_stall() returns trigger language plpgsql as $$
        begin
          insert into owed_by_deliveries (stall_id, chargeable) values (new.id, -new.cups_given_up);
          return null;
        end $$;

        create function follow_given_up() returns trigger language plpgsql as $$
        begin
          update owed_by_deliveries set chargeable = chargeable + old.cups_given_up - new.cups_given_up
          where stall_id = new.id;
          return null;
        end $$;
        create trigger follow_given_up after update on stall
          for each row when (old.cups_given_up <> new.cups_given_up)
          execute function follow_given_up()
        """,
    ).block_rollback(),

    // An older build would send a stall the cups above its limit, and bill for them.
    db.step("add_carry_over", "alter table stall add carry_over bigint check (carry_over >= 0)")
      .block_rollback(),

    // A credit has a row for each delivery that it's set against. Triggers add it to that delivery,
    // take it off the sum of the free cups owed, and keep the sum of the stall's credits.
    db.step(
      "create_credit",
      """
        create table credit (
          id bigserial primary key,
          date date not null,
          stall_id bigint not null,
          cups bigint not null check (cups > 0),
          price numeric(7, 2) not null,
          bill_id bigint,
          foreign key (date, stall_id) references delivery,
          foreign key (stall_id, bill_id) references bill (stall_id, id));
        create index credit_by_delivery on credit (date, stall_id);
        create index credit_by_bill on credit (bill_id);

        alter table delivery
          add credited bigint not null default 0,
          add constraint credit_fits_loss
            check (credited between 0 and coalesce(billed - greatest(sound - free_makeup, 0), 0));
        create or replace function adds_free(d delivery) returns bigint immutable
          return cups_charged(d) - coalesce(d.sound, d.sent) - d.credited;

        alter table owed_by_deliveries add credited bigint not null default 0, add unique (stall_id, credited);
        alter table stall
          add cups_credited bigint not null default 0,
          add constraint credited_adds_up foreign key (id, cups_credited)
            references owed_by_deliveries (stall_id, credited) deferrable initially deferred;

        create function follow_credit() returns trigger language plpgsql as $$
        begin
          update delivery set credited = credited + new.cups
          where date = new.date and stall_id = new.stall_id;
          update owed_by_deliveries set credited = credited + new.cups where stall_id = new.stall_id;
          return null;
        end $$;
        create trigger follow_credit after insert on credit
          for each row execute function follow_credit()
        """,
    ).block_rollback(),
    db_rules.on_insert(
      "credit_has_billed_price",
      "credit",
      "new.price = (select price from delivery where date = new.date and stall_id = new.stall_id)",
    ),
    db_rules.on_update(
      "credit_is_only_billed_once",
      "credit",
      """
        old.bill_id is null and new.date = old.date and new.stall_id = old.stall_id
        and new.cups = old.cups and new.price = old.price
        """,
    ),
    db_rules.on_delete("credit_is_kept", "credit", "false"),

    db.step("add_bill_credit", "alter table bill add credit numeric(19, 2) not null default 0")
      .block_rollback(),

    // A bill may now have credits and no lines, but it still can't have neither. Each subquery on
    // the deliveries adds a trigger to every write of one, so there's just one of those.
    db_rules.always(
      "bill_adds_up_with_credit",
      "bill",
      """
        (select coalesce(sum(billed), 0) = bill.cups
            and coalesce(sum(billed * price), 0) = bill.amount + bill.credit
            and (count(*) > 0 or exists (select 1 from credit where bill_id = bill.id))
          from delivery where bill_id = bill.id)
        and bill.credit = (select coalesce(sum(cups * price), 0) from credit where bill_id = bill.id)
        """,
    ),
    db_rules.drop("bill_adds_up"),

    // A bill's lines and credits go by its deliveries' prices. Its total alone would miss a line
    // for no cups, or two changes that cancel out.
    db_rules.on_update(
      "billed_price_is_final",
      "delivery",
      "old.bill_id is null or new.price = old.price",
    ),

    // src/retries.stet turns this on for a transaction. The keys that are already there don't show
    // which write they were for, so all of those get the 30 days. `acted_once` is the server
    // library's table, so read `stet doc MIGRATIONS.library` before upgrading Stet.
    db.step(
      "keep_key_longer",
      """
        create function keep_key_longer() returns trigger language plpgsql as $$
        begin
          new.until_ms := floor(extract(epoch from now() + interval '720 hours') * 1000);
          return new;
        end $$;
        create trigger keep_key_longer before insert or update on acted_once
          for each row when (current_setting('cups.keep_key_longer', true) = 'on')
          execute function keep_key_longer();
        update acted_once set until_ms = floor(extract(epoch from at + interval '720 hours') * 1000)
        """,
    ),
  ]
}
