// The tables, and the rules that the database keeps for every route.
import server/db
import server/db_rules
import server/idempotency_sql

pub type Migrations {}

// At startup the server runs any of these that it hasn't run before. To change a table, add a step
// at the end, and never edit one that has run.
pub Migrations is db.Schema {
  steps = [
    // Another app has another id, so neither starts on the other's database. Only change it if you
    // copy this project to begin a new app.
    db.app_id("84aa3c4276bc9e2b"),
    idempotency_sql.create_table,
    db.step(
      "create_account",
      """
        create table account (
          id bigserial primary key,
          name text not null,
          role text not null,
          token_hash bytea unique);
        insert into account (name, role) values ('admin', 'manager')
        """,
    ),
    db.step(
      "create_catalog",
      """
        create table model (id bigserial primary key, name text not null unique);
        create table part (
          id bigserial primary key,
          model_id bigint not null references model,
          name text not null,
          history_from date,
          shelf_life_months bigint check (shelf_life_months > 0),
          salvage_life_months bigint check (salvage_life_months > 0),
          salvage_percent bigint not null check (salvage_percent between 0 and 100),
          margin_percent bigint not null check (margin_percent >= 0),
          unique (model_id, name))
        """,
    ),
    db.step(
      "create_handset",
      """
        create table handset (
          id bigserial primary key,
          model_id bigint not null references model,
          serial text not null unique,
          in_service_on date not null,
          planned_retirement date not null check (planned_retirement >= in_service_on),
          retired_on date check (retired_on >= in_service_on));
        create index handset_by_model on handset (model_id, id)
        """,
    ),
    db.step(
      "create_lot",
      """
        create table lot (
          id bigserial primary key,
          part_id bigint not null references part,
          donor_id bigint references handset,
          received_on date not null,
          use_by date,
          quantity bigint not null check (quantity > 0),
          written_off bigint not null default 0 check (written_off >= 0),
          remaining bigint not null check (remaining >= 0),
          constraint salvaged_once unique (donor_id, part_id),
          constraint salvaged_singly check (donor_id is null or quantity = 1));
        create index lot_by_part on lot (part_id, id)
        """,
    ),
    db_rules.always(
      "donor_is_retired",
      "lot",
      """
        donor_id is null or exists (
          select 1 from handset
          where handset.id = lot.donor_id and handset.retired_on <= lot.received_on)
        """,
      message: "A handset has to stay retired once a part has been salvaged from it.",
    ),
    db.step(
      "create_repair",
      """
        create table repair (
          id bigserial primary key,
          handset_id bigint not null references handset,
          part_id bigint not null references part,
          lot_id bigint references lot,
          fitted_on date not null);
        create index repair_by_handset on repair (handset_id, id);
        create index repair_by_part on repair (part_id, id);
        create index repair_by_lot on repair (lot_id)
        """,
    ),
    db_rules.always(
      "lot_adds_up",
      "lot",
      "remaining = quantity - written_off - (select count(*) from repair where lot_id = lot.id)",
    ),
    db_rules.always(
      "spare_was_good",
      "repair",
      """
        lot_id is null or exists (
          select 1 from lot
          where lot.id = repair.lot_id and lot.part_id = repair.part_id
            and lot.received_on <= repair.fitted_on
            and (lot.use_by is null or repair.fitted_on <= lot.use_by))
        """,
      message: "A spare from that lot was fitted after that day.",
    ),
    db_rules.always(
      "repaired_in_service",
      "repair",
      """
        exists (
          select 1 from handset
          where handset.id = repair.handset_id and handset.in_service_on <= repair.fitted_on
            and (handset.retired_on is null or repair.fitted_on <= handset.retired_on))
        """,
      message: "The handset was repaired after that day.",
    ),
    db.step(
      "create_last_order",
      """
        create table last_order (
          part_id bigint primary key references part,
          deadline date not null,
          delivery_on date not null,
          pack_size bigint not null check (pack_size > 0),
          packs bigint check (packs >= 0),
          lot_id bigint unique references lot)
        """,
    ),
    // From here on a lot stores only a date that somebody stated, and stock.dated_lots works out
    // the rest. An older build would take those for lots that never expire, so it must not start.
    db_rules.drop("spare_was_good").block_rollback(),
    db.step(
      "keep_only_stated_use_by",
      """
        alter table lot rename column use_by to stated_use_by;
        update lot set stated_use_by = null
        from part
        where part.id = lot.part_id and donor_id is null
          and stated_use_by = received_on + shelf_life_months * interval '1 month';
        update lot set stated_use_by = null
        from part, handset
        where part.id = lot.part_id and handset.id = lot.donor_id
          and stated_use_by =
            retired_on + coalesce(salvage_life_months, shelf_life_months) * interval '1 month'
        """,
    ),
    db.step(
      "index_repair_by_lot_and_day",
      "create index repair_by_lot_and_day on repair (lot_id, fitted_on); drop index repair_by_lot",
    ),
    db_rules.always(
      "spare_was_good_as_stated",
      "repair",
      """
        lot_id is null or exists (
          select 1 from lot
          where lot.id = repair.lot_id and lot.part_id = repair.part_id
            and lot.received_on <= repair.fitted_on
            and (lot.stated_use_by is null or repair.fitted_on <= lot.stated_use_by))
        """,
      message: "A spare from that lot was fitted after that day.",
    ),
    // This is only asked of a new repair, so that none blocks a change of the assumptions.
    db_rules.on_insert(
      "spare_was_good_as_assumed",
      "repair",
      """
        new.lot_id is null
        or not exists (
          select 1 from lot
          join part on part.id = lot.part_id
          left join handset on handset.id = lot.donor_id
          where lot.id = new.lot_id and lot.stated_use_by is null and new.fitted_on > case
            when lot.donor_id is null
              then lot.received_on + part.shelf_life_months * interval '1 month'
            else handset.retired_on
              + coalesce(part.salvage_life_months, part.shelf_life_months) * interval '1 month'
          end)
        or exists (
          select 1 from repair
          where lot_id = new.lot_id and id < new.id and fitted_on >= new.fitted_on)
        """,
      message: "The lot had expired by that day.",
    ),
    // No route does what these three refuse. One that did would get around the rule above, or
    // around salvaged_once.
    db_rules.on_update(
      "repair_keeps_its_spare",
      "repair",
      "new.lot_id is null or (new.lot_id = old.lot_id and new.fitted_on <= old.fitted_on)",
    ),
    db_rules.on_update(
      "salvage_keeps_its_donor",
      "lot",
      "old.donor_id is null or (new.donor_id = old.donor_id and new.part_id = old.part_id)",
    ),
    db_rules.on_delete("salvage_stays_on_record", "lot", "old.donor_id is null"),
    // The admin's only token is ADMIN_TOKEN, so that changing it shuts out whoever had the last
    // one.
    db.step(
      "store_no_admin_token",
      """
        update account set token_hash = null where id = 1;
        alter table account add constraint admin_token_is_a_setting check (id <> 1 or token_hash is null)
        """,
    ),
    // An order that let go of a lot which stayed would be counted both as awaited and as stock.
    db_rules.on_update(
      "order_is_counted_once",
      "last_order",
      "new.lot_id = old.lot_id or not exists (select 1 from lot where id = old.lot_id)",
    ),
    db.step(
      "add_max_risk_percent",
      "alter table part add column max_risk_percent bigint check (max_risk_percent between 1 and 50)",
    ),
  ]
}
