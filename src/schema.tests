import keys
import sql
import server/db { Schema }
import server/scenarios
import server/test_db
import ./database
import ./helpers { test_keys }
import ./main

with scenarios
with Keys, keys.KeyChecks = test_keys()

// A line for each column, constraint, index, trigger and function, without comments or layout.
const definitions: Sql = """
  with tables as (
    select oid from pg_class where relkind = 'r' and relnamespace = 'public'::regnamespace)
  select regexp_replace(definition, '([[:space:]]|--[^\n]*)+', ' ', 'g')
  from (
    select concat_ws(' ', attrelid::regclass, attname, format_type(atttypid, atttypmod),
      attcollation::regcollation, attnotnull, pg_get_expr(adbin, adrelid))
    from pg_attribute left join pg_attrdef on (adrelid, adnum) = (attrelid, attnum)
    where attrelid in (table tables) and attnum > 0 and not attisdropped
    union all
    select concat_ws(' ', conrelid::regclass, conname, pg_get_constraintdef(oid))
    from pg_constraint where conrelid in (table tables)
    union all
    select pg_get_indexdef(indexrelid) from pg_index where indrelid in (table tables)
    union all
    select concat_ws(' ', pg_get_triggerdef(oid), tgenabled) from pg_trigger where not tgisinternal
    union all
    select pg_get_functiondef(oid) from pg_proc where pronamespace = 'public'::regnamespace
  ) found (definition)
  """

fn made_by(steps: [db.Step]) -> Set<Text> {
  var found = Set<Text>()
  test_db.run(main.main, steps, autostart: false, () => {
    found = Set.of(test_db.rows(definitions).filter_map(cells => cells[0]))
  })

  found
}

test "schema.stet has just the tables and checks that the migrations leave" {
  (migrated, described) = (made_by(database.Migrations.steps), made_by(today))
  expect migrated.any(line => line.contains("last_classes_carry_over"))
  expect migrated.difference(described).keys() == []
  expect described.difference(migrated).keys() == []
}
