import sim
import tasks
import ./engine { State }
import ./helpers { grid, registry_with, run }
import ./model { Model, Step, opening }

fn rows_of(registry: Registry) -> List<Row> {
  var rows = List<Row>()
  each_row(registry, row => rows.push(row))
  rows
}

// Each row goes through its bytes, as it does on disk.
fn restored(rows: [Row]) -> Registry {
  var state = State.new()
  for row in rows {
    state.restore(bytes.try_decode<Row>(bytes.encode(row)) else panic("a row can't be read"))
  }

  state.registry
}

test "after any history, the rows give back the same registry, in the same order" (
  steps: List<Step>,
) {
  var registry = registry_with(Model {}.attempt(opening).line)
  var plain = Model {}.attempt(opening).next
  for step in steps {
    attempt = plain.attempt([step])
    if run(edit registry, attempt.line).starts_with("OK") { plain = attempt.next }

    loaded = restored(rows_of(registry))
    expect loaded.revision == registry.revision
    expect loaded.plan.profiles == registry.plan.profiles
    expect loaded.plan.feeders.entry_list() == registry.plan.feeders.entry_list()
    expect loaded.plan.blocks.entry_list() == registry.plan.blocks.entry_list()
    expect loaded.plan.overrides == registry.plan.overrides.filter((_, held) => not held.is_empty())
  }
}

test "an empty registry keeps its revision" {
  registry = registry_with("FEEDER a; REMOVE FEEDER a")
  expect restored(rows_of(registry)) == registry
}

fn is_refused(rows: [Row]) -> Bool {
  sim.allow_panics(1)
  _ = tasks.isolated(() => restored(rows)) catch tasks.StopReport(_) { return true }
  false
}

// The grid's rows are two profiles, two blocks, six feeders and the end.
fn grid_rows() -> List<Row> { rows_of(registry_with("{grid}; OVERRIDE b winter 20 1")) }

test "rows that break a rule aren't loaded" {
  var rows = grid_rows()
  _ = rows.remove(each(0..8))  // A profile, a block, or a feeder that a block needs.
  expect is_refused(rows)
}

test "a row that comes twice isn't loaded" {
  var rows = grid_rows()
  at = each(0..10)
  rows.insert(at, rows[at])
  expect is_refused(rows)
}
