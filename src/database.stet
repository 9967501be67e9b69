// The history of the database. A later step may replace what an earlier one made, so read
// schema.stet for today's tables and checks, and for the reasons behind them.
import server/db
import server/db_rules
import server/idempotency_sql

pub type Migrations {}

// At startup the server runs any of these that it hasn't run before. To change a table or a check,
// add a step at the end, and make the same change in schema.stet. Never edit a step that has run.
pub Migrations is db.Schema {
  steps = [
    // Another app has another id, so neither starts on the other's database.
    db.app_id("ee6404f6b0a01593"),
    idempotency_sql.create_table,
    db.step(
      "create_account",
      """
        create table account (
          id bigserial primary key,
          name text not null,
          role text not null check (role in ('planner', 'lead', 'admin')),
          token_hash bytea unique);
        insert into account (name, role) values ('admin', 'admin')
        """,
    ),
    db.step(
      "create_catalog",
      """
        create table store (
          id bigserial primary key,
          code text not null unique,
          region text not null);
        create table product (
          id bigserial primary key,
          sku text not null unique,
          name text not null,
          category text not null)
        """,
    ),
    db.step(
      "create_margin",
      """
        create table margin (
          product_id bigint not null references product,
          starts date not null,
          unit_margin numeric(12, 2) not null,
          primary key (product_id, starts))
        """,
    ),
    db.step(
      "create_sale",
      """
        create table store_week (
          week date not null check (extract(isodow from week) = 1),
          store_id bigint not null references store,
          primary key (week, store_id));
        create table sale (
          week date not null,
          units integer not null,
          product_id bigint not null references product,
          store_id bigint not null,
          primary key (week, product_id, store_id),
          foreign key (week, store_id) references store_week)
        """,
    ),
    db.step(
      "create_listing",
      """
        create table listing (
          id bigserial primary key,
          product_id bigint not null references product,
          store_id bigint not null references store,
          starts date not null,
          ends date check (ends >= starts),
          unique (product_id, store_id, starts))
        """,
    ),
    db.step(
      "create_promotion",
      """
        create table promotion (
          id bigserial primary key,
          product_id bigint not null references product,
          store_id bigint references store,
          starts date not null,
          ends date not null check (ends >= starts));
        create unique index promotion_once on promotion (product_id, ends, starts, coalesce(store_id, 0))
        """,
    ),
    db.step(
      "create_review",
      """
        create table review (
          month text collate "C" primary key,
          previous text collate "C" references review check (previous < month),
          first_day date not null,
          last_day date not null,
          run_by bigint not null references account,
          run_at timestamptz not null);
        create unique index review_chain on review (coalesce(previous, ''));
        create table standing (
          month text collate "C" not null references review,
          sku text not null references product (sku),
          region text not null,
          category text not null,
          stores integer not null,
          margin numeric(15, 2) not null,
          rank integer not null,
          share_ahead numeric(5, 2),
          ordinary_weeks integer not null,
          variation numeric(9, 3),
          idle_share numeric(4, 3),
          held text not null,
          qualified text not null,
          last_held text,
          last_qualified text check ((last_qualified is null) = (last_held is null)),
          constraint one_class_per_region primary key (sku, region, month),
          constraint changes_after_two_reviews
            check (held = last_held or (held = qualified and held = last_qualified)));
        create index standing_by_rank on standing (month, region, category, rank, sku);
        create table new_product (
          month text collate "C" not null references review,
          sku text not null references product (sku),
          region text not null,
          category text not null,
          stores integer not null,
          margin numeric(15, 2) not null,
          first_carried date,
          primary key (month, region, sku))
        """,
    ),
    db.step(
      "create_target",
      """
        create table target (
          class text primary key,
          service_level numeric(4, 1) not null,
          weeks_of_cover numeric(4, 1) not null);
        insert into target values
          ('a_steady', 99, 2), ('a_variable', 97, 3), ('a_occasional', 95, 4),
          ('b_steady', 97, 3), ('b_variable', 95, 4), ('b_occasional', 90, 5),
          ('c_steady', 95, 4), ('c_variable', 90, 5), ('c_occasional', 85, 6)
        """,
    ),
    db.step(
      "create_override",
      """
        create table override (
          id bigserial primary key,
          sku text not null references product (sku),
          region text not null,
          class text not null references target,
          reason text not null,
          status text not null default 'pending',
          requested_by bigint not null references account,
          requested_at timestamptz not null default now(),
          decided_by bigint references account,
          decided_at timestamptz,
          from_month text collate "C" references review,
          ended_by bigint references account,
          ended_at timestamptz,
          until_month text collate "C" references review check (until_month >= from_month),
          check ((from_month is not null) = (status in ('approved', 'ended'))),
          check ((until_month is not null) = (status = 'ended')));
        create index override_by_product on override (sku, region);
        create unique index one_override_in_force on override (sku, region) where status = 'approved';
        create index override_by_decider on override (decided_by)
        """,
    ),
    db_rules.always(
      "override_needs_a_lead",
      "override",
      """
        (from_month is null or exists (
          select 1 from account
          where account.id = override.decided_by
            and account.role = 'lead' and account.id <> override.requested_by))
        """,
    ),
    db.step(
      "check_standing",
      """
        alter table standing
          add constraint first_class_applies_at_once
            check (last_held is not null or held = qualified) not valid,
          add constraint second_review_confirms
            check (qualified is distinct from last_qualified or held = qualified) not valid,
          add constraint is_one_of_nine_classes
            check (qualified ~ '^[abc]_(steady|variable|occasional)$') not valid
        """,
    ),
    db.step(
      "validate_standing",
      """
        alter table standing
          validate constraint first_class_applies_at_once,
          validate constraint second_review_confirms,
          validate constraint is_one_of_nine_classes
        """,
    ),
    // The step review_notes_open_regions has since replaced this function.
    db.step(
      "review_follows_the_last",
      """
        create function review_follows_the_last() returns trigger language plpgsql as $$
        begin
          if exists (
            select sku, region, held, qualified from standing where month = new.previous
            except
            select sku, region, last_held, last_qualified from standing where month = new.month)
          then
            raise check_violation using constraint = 'last_classes_carry_over';
          end if;

          if (select count(last_held) from standing where month = new.month)
            <> (select count(*) from standing where month = new.previous)
          then
            raise check_violation using constraint = 'no_last_class_is_made_up';
          end if;

          if exists (
            select sku, region from standing where month = new.month
            intersect
            select sku, region from new_product where month = new.month)
          then
            raise check_violation using constraint = 'classed_or_new';
          end if;

          return null;
        end $$;
        create constraint trigger follows_the_last after insert on review
          deferrable initially deferred for each row execute function review_follows_the_last()
        """,
    ),
    db_rules.on_update("review_is_final", "review", "false"),
    db_rules.on_delete("review_is_kept", "review", "false"),
    db_rules.on_update("standing_is_final", "standing", "false"),
    db_rules.on_delete("standing_is_kept", "standing", "false"),
    db_rules.on_update("new_product_is_final", "new_product", "false"),
    db_rules.on_delete("new_product_is_kept", "new_product", "false"),
    db.step(
      "review_is_saved_whole",
      """
        create function review_is_saved_whole() returns trigger language plpgsql as $$
        begin
          if exists (
            select 1 from review
            where month in (select month from added) and not xmin = pg_current_xact_id()::xid)
          then
            raise check_violation using constraint = 'review_is_saved_whole';
          end if;
          return null;
        end $$;
        create trigger saved_whole after insert on standing referencing new table as added
          for each statement execute function review_is_saved_whole();
        create trigger saved_whole after insert on new_product referencing new table as added
          for each statement execute function review_is_saved_whole()
        """,
    ),
    db_rules.always(
      "overrides_never_overlap",
      "override",
      """
        (from_month is null or from_month = until_month or not exists (
          select 1 from override other
          where other.sku = override.sku and other.region = override.region
            and other.id <> override.id
            and other.from_month <= override.from_month
            and (other.until_month is null or other.until_month > override.from_month)))
        """,
    ),
    db_rules.on_update(
      "override_stays_as_decided",
      "override",
      """
        (new.sku, new.region, new.class, new.requested_by)
            = (old.sku, old.region, old.class, old.requested_by)
          and (old.status = 'pending'
            or (old.status = 'approved' and new.status = 'ended'
              and new.from_month = old.from_month and new.decided_by = old.decided_by))
        """,
    ),
    // The step review_notes_open_regions has since replaced this function.
    db.step(
      "review_regions_have_stores",
      """
        create function review_regions_have_stores() returns trigger language plpgsql as $$
        begin
          if exists (
            select region from standing where month = new.month
            union select region from new_product where month = new.month
            except select region from store)
          then
            raise check_violation using constraint = 'region_has_a_store';
          end if;
          return null;
        end $$;
        create constraint trigger regions_have_stores after insert on review
          deferrable initially deferred for each row execute function review_regions_have_stores()
        """,
    ),
    db.step(
      "override_needs_a_class",
      """
        alter table override add constraint override_needs_a_class
          foreign key (sku, region, from_month) references standing (sku, region, month) not valid
        """,
    ),
    db.step("validate_override", "alter table override validate constraint override_needs_a_class"),
    // The step review_notes_open_regions has since replaced this function.
    db.step(
      "review_follows_the_last_in_open_regions",
      """
        create or replace function review_follows_the_last() returns trigger language plpgsql as $$
        declare
          regions text[] := array(select distinct region from store);
        begin
          if exists (
            select sku, region, held, qualified from standing
            where month = new.previous and region = any(regions)
            except
            select sku, region, last_held, last_qualified from standing where month = new.month)
          then
            raise check_violation using constraint = 'last_classes_carry_over';
          end if;

          if (select count(last_held) from standing where month = new.month)
            <> (select count(*) from standing where month = new.previous and region = any(regions))
          then
            raise check_violation using constraint = 'no_last_class_is_made_up';
          end if;

          if exists (
            select sku, region from standing where month = new.month
            intersect
            select sku, region from new_product where month = new.month)
          then
            raise check_violation using constraint = 'classed_or_new';
          end if;

          return null;
        end $$
        """,
    ),
    db.step("add_ranking_margin", "alter table standing add column ranking_margin numeric(15, 2)"),
    db.step(
      "create_discontinued",
      """
        create table discontinued (
          month text collate "C" not null references review,
          sku text not null references product (sku),
          region text not null,
          category text not null,
          stores integer not null constraint no_store_carries_it check (stores = 0),
          margin numeric(15, 2) not null,
          first_carried date,
          last_held text,
          last_category text check ((last_category is null) = (last_held is null)),
          primary key (month, region, sku));
        create index newly_discontinued on discontinued (month, region, last_category)
          where last_held is not null;
        create trigger saved_whole after insert on discontinued referencing new table as added
          for each statement execute function review_is_saved_whole()
        """,
    ),
    db_rules.on_update("discontinued_is_final", "discontinued", "false"),
    db_rules.on_delete("discontinued_is_kept", "discontinued", "false"),
    // The step review_notes_open_regions has since replaced this function.
    db.step(
      "discontinued_regions_have_stores",
      """
        create or replace function review_regions_have_stores() returns trigger language plpgsql as $$
        begin
          if exists (
            select region from standing where month = new.month
            union select region from new_product where month = new.month
            union select region from discontinued where month = new.month
            except select region from store)
          then
            raise check_violation using constraint = 'region_has_a_store';
          end if;
          return null;
        end $$
        """,
    ),
    // The step review_notes_open_regions has since replaced this function.
    db.step(
      "review_follows_the_last_or_discontinues",
      """
        create or replace function review_follows_the_last() returns trigger language plpgsql as $$
        declare
          regions text[] := array(select distinct region from store);
        begin
          if exists (
            select sku, region from (
              select sku, region, held, qualified from standing
              where month = new.previous and region = any(regions)
              except
              select sku, region, last_held, last_qualified from standing where month = new.month) lost
            except
            select sku, region from discontinued where month = new.month and last_held is not null)
          then
            raise check_violation using constraint = 'last_classes_carry_over';
          end if;

          if exists (
            select sku, region, last_held, last_category from discontinued
            where month = new.month and last_held is not null
            except
            select sku, region, held, category from standing where month = new.previous and stores = 0)
          then
            raise check_violation using constraint = 'discontinued_after_two_reviews';
          end if;

          if (select count(last_held) from standing where month = new.month)
              + (select count(last_held) from discontinued where month = new.month)
            <> (select count(*) from standing where month = new.previous and region = any(regions))
          then
            raise check_violation using constraint = 'no_last_class_is_made_up';
          end if;

          if exists (
            select sku, region from standing where month = new.month
            intersect
            select sku, region from new_product where month = new.month)
          then
            raise check_violation using constraint = 'classed_or_new';
          end if;

          if exists (
            select sku, region from discontinued where month = new.month
            intersect (
              select sku, region from standing where month = new.month
              union all
              select sku, region from new_product where month = new.month))
          then
            raise check_violation using constraint = 'only_discontinued';
          end if;

          return null;
        end $$
        """,
    ),
    db.step("add_weekly_demand", "alter table standing add column weekly_demand numeric(18, 2)"),
    db.step(
      "add_until_qualified",
      "alter table override add column until_qualified boolean not null default false",
    ),
    db_rules.on_update(
      "until_qualified_is_as_asked",
      "override",
      "new.until_qualified = old.until_qualified",
    ),
    db.step(
      "override_ends_when_caught_up",
      """
        create function override_ends_when_caught_up() returns trigger language plpgsql as $$
        begin
          if not (new.until_qualified and new.until_month > new.from_month and exists (
            select 1 from standing
            where sku = new.sku and region = new.region and month = new.until_month
              and held = new.class and qualified = new.class))
          then
            raise check_violation using constraint = 'override_ends_when_caught_up';
          end if;
          return null;
        end $$;
        create constraint trigger ends_when_caught_up after insert or update on override
          deferrable initially deferred for each row
          when (new.status = 'ended' and new.ended_by is null)
          execute function override_ends_when_caught_up()
        """,
    ),
    db.step(
      "token_is_not_a_key",
      """
        alter table account drop constraint account_token_hash_key;
        create unique index account_token_hash_key on account (token_hash)
          where token_hash is not null
        """,
    ),
    // This also replaces review_regions_have_stores and review_follows_the_last.
    db.step(
      "review_notes_open_regions",
      """
        alter table review add column open_regions text[];
        create function review_notes_open_regions() returns trigger language plpgsql as $$
        begin
          new.open_regions := array(select distinct region from store);
          return new;
        end $$;
        create trigger notes_open_regions before insert on review
          for each row execute function review_notes_open_regions();

        create or replace function review_regions_have_stores() returns trigger language plpgsql as $$
        begin
          if exists (
            select region from standing where month = new.month
            union select region from new_product where month = new.month
            union select region from discontinued where month = new.month
            except select unnest(new.open_regions))
          then
            raise check_violation using constraint = 'region_has_a_store';
          end if;
          return null;
        end $$;

        create or replace function review_follows_the_last() returns trigger language plpgsql as $$
        begin
          if exists (
            select sku, region from (
              select sku, region, held, qualified from standing
              where month = new.previous and region = any(new.open_regions)
              except
              select sku, region, last_held, last_qualified from standing where month = new.month) lost
            except
            select sku, region from discontinued where month = new.month and last_held is not null)
          then
            raise check_violation using constraint = 'last_classes_carry_over';
          end if;

          if exists (
            select sku, region, last_held, last_category from discontinued
            where month = new.month and last_held is not null
            except
            select sku, region, held, category from standing where month = new.previous and stores = 0)
          then
            raise check_violation using constraint = 'discontinued_after_two_reviews';
          end if;

          if (select count(last_held) from standing where month = new.month)
              + (select count(last_held) from discontinued where month = new.month)
            <> (select count(*) from standing
              where month = new.previous and region = any(new.open_regions))
          then
            raise check_violation using constraint = 'no_last_class_is_made_up';
          end if;

          if exists (
            select sku, region from standing where month = new.month
            intersect
            select sku, region from new_product where month = new.month)
          then
            raise check_violation using constraint = 'classed_or_new';
          end if;

          if exists (
            select sku, region from discontinued where month = new.month
            intersect (
              select sku, region from standing where month = new.month
              union all
              select sku, region from new_product where month = new.month))
          then
            raise check_violation using constraint = 'only_discontinued';
          end if;

          return null;
        end $$
        """,
    ),
    // Older reviews get the names that their products have at the upgrade. An older build mustn't
    // start afterward, since it would show today's names again, and couldn't save a review.
    db.step(
      "create_review_name",
      """
        create table review_name (
          month text collate "C" not null references review,
          sku text not null,
          name text not null,
          primary key (month, sku));
        insert into review_name
          select month, sku, name
          from (
              select month, sku from standing
              union select month, sku from new_product
              union select month, sku from discontinued) reviewed
            join product using (sku);
        create trigger saved_whole after insert on review_name referencing new table as added
          for each statement execute function review_is_saved_whole();

        create function review_has_names() returns trigger language plpgsql as $$
        begin
          if exists (
            select sku from standing where month = new.month
            union select sku from new_product where month = new.month
            union select sku from discontinued where month = new.month
            except select sku from review_name where month = new.month)
          then
            raise check_violation using constraint = 'product_has_a_name';
          end if;
          return null;
        end $$;
        create constraint trigger with_names after insert on review
          deferrable initially deferred for each row execute function review_has_names()
        """,
    ).block_rollback(),
    db_rules.on_update("review_name_is_final", "review_name", "false"),
    db_rules.on_delete("review_name_is_kept", "review_name", "false"),
  ]
}
