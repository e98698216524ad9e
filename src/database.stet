// The tables, and the rules that the database keeps by itself.
import server/db
import server/db_rules
import server/idempotency_sql

// Steps that have run use this, so don't edit it.
const purchases_fit: Literal = """
  (select limits.budget_cents from limits) >= (
    select coalesce(sum((lot.units - lot.canceled) * purchase.unit_price_cents), 0)
    from purchase join lot on lot.id = purchase.lot_id)
  and (select limits.pallet_spaces from limits) >= (
    select coalesce(sum(ceil((lot.awaited + lot.on_hand)::numeric / purchase.units_per_pallet)), 0)
    from purchase join lot on lot.id = purchase.lot_id)
  """

pub type Migrations {}

// At startup the server runs any of these that it hasn't run before. To change a table, add a step
// at the end, and never edit one that has run.
pub Migrations is db.Schema {
  steps = [
    // Another app has another id, so neither starts on the other's database.
    db.app_id("3e5f6d73270e9326"),
    idempotency_sql.create_table,
    db.step(
      "create_account",
      """
        create table account (
          id bigserial primary key,
          name text not null,
          role text not null,
          token_hash bytea unique);
        insert into account (name, role) values ('admin', 'manager')
        """,
    ),
    db.step(
      "create_product",
      """
        create table product (
          id bigserial primary key,
          sku text not null unique,
          name text not null,
          units_per_pallet bigint not null check (units_per_pallet > 0),
          storage_cents_per_pallet_day bigint not null check (storage_cents_per_pallet_day > 0))
        """,
    ),
    db.step(
      "create_lot",
      """
        create table lot (
          id bigserial primary key,
          product_id bigint not null references product,
          placed_on date not null,
          due_on date not null,
          rises_on date,
          expires_on date,
          units bigint not null,
          awaited bigint not null,
          canceled bigint not null,
          on_hand bigint not null,
          sold bigint not null,
          written_off bigint not null,
          sold_early bigint not null,
          pallet_days bigint not null,
          counted_on date not null,
          constraint lot_adds_up check (awaited + canceled + on_hand + sold + written_off = units),
          constraint lot_is_not_negative check (
            least(awaited, canceled, on_hand, sold, written_off, sold_early, pallet_days) >= 0));
        create index lot_by_product on lot (product_id, id);
        create index open_lot_by_product on lot (product_id, id) where awaited + on_hand > 0
        """,
    ),
    db.step(
      "create_movement",
      """
        create table movement (
          id bigserial primary key,
          product_id bigint not null references product,
          kind text not null,
          units bigint not null check (units > 0),
          day date not null,
          lot_id bigint references lot);
        create index movement_by_day on movement (product_id, day, id)
        """,
    ),
    db.step(
      "create_notice",
      """
        create table notice (
          id bigserial primary key,
          product_id bigint not null references product,
          supplier text not null,
          old_price_cents bigint not null check (old_price_cents > 0),
          new_price_cents bigint not null check (new_price_cents > old_price_cents),
          rises_on date not null,
          arrives_on date not null,
          expires_on date,
          max_pallets bigint not null,
          is_withdrawn boolean not null default false);
        create index open_notice on notice (rises_on) where not is_withdrawn
        """,
    ),
    db.step(
      "create_limits",
      """
        create table limits (
          id bigint primary key check (id = 1),
          budget_cents bigint not null check (budget_cents >= 0),
          pallet_spaces bigint not null check (pallet_spaces >= 0));
        insert into limits values (1, 0, 0)
        """,
    ),
    db.step(
      "create_plan",
      """
        create table plan (
          id bigserial primary key,
          made_on date not null,
          made_by bigint not null references account,
          is_best boolean not null,
          approved_on date,
          approved_by bigint references account,
          constraint approved_by_someone check ((approved_on is null) = (approved_by is null)));
        create table plan_line (
          plan_id bigint not null references plan,
          notice_id bigint not null references notice,
          product_id bigint not null references product,
          worthwhile_pallets bigint not null,
          limited_by text not null,
          pallets bigint not null check (pallets between 0 and worthwhile_pallets),
          cost_cents bigint not null,
          saving_cents bigint not null,
          holding_cents bigint not null,
          sold_out_on date,
          primary key (plan_id, notice_id))
        """,
    ),
    db.step(
      "create_purchase",
      """
        create table purchase (
          lot_id bigint primary key references lot,
          plan_id bigint not null,
          notice_id bigint not null,
          pallets bigint not null check (pallets > 0),
          units_per_pallet bigint not null,
          unit_price_cents bigint not null,
          storage_rate bigint not null,
          projected_saving_cents bigint not null,
          projected_holding_cents bigint not null,
          projected_sold_out_on date not null,
          constraint bought_once unique (plan_id, notice_id),
          foreign key (plan_id, notice_id) references plan_line);
        create index purchase_by_notice on purchase (notice_id);
        create unique index one_notice_per_product on plan_line (plan_id, product_id) where pallets > 0
        """,
    ),

    // The handlers refuse all of these first. The rules are for a route that forgets to. They
    // aren't `always` rules, because then every sale would add up all of the purchases.
    db_rules.on_update("approval_fits", "plan", purchases_fit),
    db_rules.on_update("limits_cover_purchases", "limits", purchases_fit),
    db_rules.on_update("approval_is_final", "plan", "old.approved_on is null"),
    db_rules.on_insert(
      "purchase_is_approved",
      "purchase",
      "exists (select 1 from plan where plan.id = new.plan_id and plan.approved_on is not null)",
    ),
    db_rules.on_update(
      "lot_never_grows",
      "lot",
      """
        new.units = old.units and new.canceled >= old.canceled
          and new.awaited + new.on_hand <= old.awaited + old.on_hand
        """,
    ),
    db.step(
      "add_actual_price",
      "alter table notice add actual_price_cents bigint check (actual_price_cents > 0)",
    ),

    // `purchases_fit` trusts a purchase's price and its lot's units, so those are held to the plan.
    db_rules.on_insert(
      "purchase_is_as_planned",
      "purchase",
      """
        exists (
          select 1 from plan_line
            join notice on notice.id = plan_line.notice_id
            join product on product.id = notice.product_id
            join lot on lot.id = new.lot_id
          where plan_line.plan_id = new.plan_id and plan_line.notice_id = new.notice_id
            and plan_line.pallets = new.pallets
            and notice.old_price_cents = new.unit_price_cents
            and product.units_per_pallet = new.units_per_pallet
            and lot.product_id = product.id
            and lot.units = new.pallets * new.units_per_pallet
            and lot.rises_on = notice.rises_on
            and lot.expires_on is not distinct from notice.expires_on)
        """,
    ),
    db_rules.on_update("purchase_is_final", "purchase", "false"),
    db_rules.on_delete("purchase_is_kept", "purchase", "false"),

    // There's a row for each day on which a product moved at all. A trigger keeps them, so they're
    // right whichever build recorded the movement.
    db.step(
      "create_trading_day",
      """
        create table trading_day (
          product_id bigint not null,
          day date not null,
          net_sales bigint not null,
          primary key (product_id, day));
        create function net_sales_of(kind text, units bigint) returns bigint language sql immutable
          as $$ select case kind when 'sale' then units when 'customer_return' then -units else 0 end $$;
        create function add_to_trading_days() returns trigger language plpgsql as $$
          begin
            insert into trading_day
            select product_id, day, sum(net_sales_of(kind, units)) from added group by product_id, day
            on conflict (product_id, day)
              do update set net_sales = trading_day.net_sales + excluded.net_sales;
            return null;
          end $$;
        create trigger add_to_trading_days after insert on movement referencing new table as added
          for each statement execute function add_to_trading_days();
        insert into trading_day
        select product_id, day, sum(net_sales_of(kind, units)) from movement group by product_id, day
        """,
    ).ignorable(),

    // The lowest going price of the other suppliers, on the day of approval.
    db.step(
      "add_other_price",
      """
        alter table purchase add other_price_cents bigint
          constraint bought_below_other_price check (other_price_cents > unit_price_cents)
        """,
    ),
    db.step(
      "index_notice_by_product",
      """
        create index concurrently if not exists notice_by_product on notice (product_id, rises_on)
        where not is_withdrawn
        """,
    ),

    // Sales that were recorded before this step aren't judged again.
    db.step(
      "add_sold_expired",
      """
        alter table lot add sold_expired bigint not null default 0
          constraint sold_expired_is_sold check (sold_expired between 0 and sold - sold_early)
        """,
    ),

    // An older build would let any manager take another's token, so it mustn't start.
    db.step(
      "end_admin_tokens",
      """
        update account set token_hash = null where id = 1;
        alter table account add constraint admin_has_no_token check (id <> 1 or token_hash is null)
        """,
    ).block_rollback(),

    // Signing in only looks for a token, so a disabled account mustn't have one.
    db.step(
      "add_is_disabled",
      """
        alter table account add is_disabled boolean not null default false
          constraint disabled_has_no_token check (not is_disabled or token_hash is null)
        """,
    ),
    db_rules.on_update("disabling_is_final", "account", "new.is_disabled or not old.is_disabled"),

    // The periods are only ever read and replaced together, so they're kept as one JSON list.
    db.step(
      "create_forecast",
      """
        create table forecast (
          product_id bigint primary key references product,
          periods text not null,
          set_by bigint not null references account,
          set_on date not null)
        """,
    ),

    // It's null on a line that was made by a build with no forecasts.
    db.step(
      "add_worthwhile_without_forecast",
      "alter table plan_line add worthwhile_without_forecast bigint",
    ),

    // The lots that a movement changed, as a JSON list. It's null if an older build recorded it.
    db.step("add_lots_before", "alter table movement add lots_before text"),
    db.step(
      "add_undone",
      "alter table movement add undone_by bigint references account, add undone_on date",
    ),
    db.step(
      "index_standing_movement",
      """
        create index concurrently if not exists standing_movement_by_day
        on movement (product_id, day, id) where undone_on is null
        """,
    ),
    db_rules.on_delete("movement_is_kept", "movement", "false"),
    db_rules.on_update(
      "movement_is_only_undone_once",
      "movement",
      """
        old.undone_on is null and new.undone_on is not null and new.undone_by is not null
          and new.id = old.id and new.product_id = old.product_id and new.kind = old.kind
          and new.units = old.units and new.day = old.day
          and new.lot_id is not distinct from old.lot_id
        """,
    ),

    // A day whose movements have all been undone loses its row, or it could count as the first.
    db.step(
      "undo_in_trading_days",
      """
        create function take_from_trading_day() returns trigger language plpgsql as $$
          begin
            update trading_day set net_sales = net_sales - net_sales_of(new.kind, new.units)
            where product_id = new.product_id and day = new.day;
            delete from trading_day
            where product_id = new.product_id and day = new.day and day is distinct from (
              select movement.day from movement
              where movement.product_id = new.product_id and movement.day <= new.day
                and movement.undone_on is null
              order by movement.day desc, movement.id desc limit 1);
            return null;
          end $$;
        create trigger take_from_trading_day after update of undone_on on movement
          for each row execute function take_from_trading_day()
        """,
    ),

    // A lot whose own movement is undone is emptied and hidden, since undone sales may name it.
    db.step(
      "add_lot_undone",
      """
        alter table lot add last_undone_id bigint, add is_undone boolean not null default false
          constraint undone_lot_is_empty check (not is_undone or (canceled = units and rises_on is null))
        """,
    ),

    // Undoing a sale or a write-off refills lots, which may then take more spaces.
    db_rules.on_update(
      "undo_fits",
      "movement",
      """
        new.kind in ('receipt', 'customer_return') or (select limits.pallet_spaces from limits) >= (
          select coalesce(sum(ceil((lot.awaited + lot.on_hand)::numeric / purchase.units_per_pallet)), 0)
          from purchase join lot on lot.id = purchase.lot_id where lot.awaited + lot.on_hand > 0)
        """,
    ),

    // A hidden lot is never a purchase, so it's free to change.
    db_rules.on_update(
      "lot_only_grows_by_undo",
      "lot",
      """
        new.units = old.units and (old.is_undone or (new.canceled >= old.canceled and (
          new.awaited + new.on_hand <= old.awaited + old.on_hand
            or new.last_undone_id is distinct from old.last_undone_id)))
        """,
    ),
    db_rules.drop("lot_never_grows"),
    db.step(
      "index_undone_lot",
      """
        create index concurrently if not exists undone_lot on lot (product_id, placed_on)
        where is_undone
        """,
    ),

    // These are the notices that a going price can come from.
    db.step(
      "index_priced_notice",
      """
        create index concurrently if not exists priced_notice_by_product on notice (product_id, rises_on)
        where (not is_withdrawn or actual_price_cents is not null)
        """,
    ),
    db.step("drop_notice_by_product", "drop index concurrently if exists notice_by_product")
      .ignorable(),

    // An overtaken lot is an undone one that never comes back. Earlier builds didn't record whether
    // an order came after an undo, so one counts unless its row was last written before the undone
    // lot's. A lot is an order if it has ever awaited units.
    db.step(
      "add_lot_overtaken",
      """
        alter table lot add is_overtaken boolean not null default false;
        update lot set is_overtaken = true where is_undone and exists (
          select 1 from lot later
          where later.product_id = lot.product_id and later.placed_on = lot.placed_on
            and later.id > lot.id and not later.is_undone and age(later.xmin) <= age(lot.xmin)
            and (later.awaited + later.canceled > 0 or exists (
              select 1 from movement
              where movement.product_id = later.product_id and movement.day >= later.placed_on
                and movement.lot_id = later.id and movement.kind = 'receipt')))
        """,
    ),
  ]
}
