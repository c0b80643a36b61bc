// Reads a printed report back, as a user would, and compares it with what really happened.
import ./ledger { Entry }
import ./scenario { Scenario }

// Under "To resume", `cost` is what's kept. No other table has `left`.
data Row { machine: Text, name: Text, size: Int, cost: Int, left: Int? = none, outcome: Text }

fn number_in(text: Str) -> Int {
  text.replace(",", "").to_int() else panic("not a number: {text}")
}

fn seconds_in(text: Str) -> Int {
  [hours, minutes, seconds] = text.split(':').map(part => number_in(part)) else {
    panic("not a duration: {text}")
  }

  expect minutes < 60 and seconds < 60
  3600 * hours + 60 * minutes + seconds
}

// Columns are at least two spaces apart, and no name in these tests has two in a row.
fn cells_in(line: Str) -> List<Text> {
  line.split_text("  ").filter_map(cell => if cell.is_blank() { none } else { copy cell.trim() })
}

fn rows_in(section: Str, title: Str, headings: [Text]) -> List<Row> {
  lines = section.lines()
  if lines == ["{title}: nothing"] { return [] }
  expect lines[0] == "{title}: {lines.size - 2}"
  expect cells_in(lines[1]) == ["machine", "name", "size"] + headings
  lines[2..].map(line => {
    var cells = cells_in(line)
    left = if headings.has("left") { seconds_in(cells.remove(4)) } else { none }
    [machine, name, size, cost, outcome] = cells else panic("not a row: {line}")
    megabytes = number_in(size.strip_suffix(" MB") else panic("not a size: {size}"))
    Row { machine, name, size: megabytes, cost: seconds_in(cost), left, outcome }
  })
}

fn row_for(setup: Scenario, entry: Entry) -> Row {
  work = entry.work
  home = setup.machines[Int(work.home)]
  is_task = home.tasks.any(task => task.name == work.name)
  outcome: Text = match entry.fate {
    :saved(holder) | :resume(holder) => setup.machines[Int(holder)].name
    :unfinished(:never_arrived) => "not finished"
    :unfinished(:partial(longest)) => "only {longest.with_commas()} MB of its checkpoint got out"
    :unfinished(:holder_evicted(holder)) =>
      "its checkpoint reached {setup.machines[Int(holder)].name}, which was evicted too"
    :recompute(:never_arrived) => "none of it got out"
    :recompute(:partial(longest)) => "only {longest.with_commas()} MB got out"
    :recompute(:holder_evicted(holder)) =>
      "reached {setup.machines[Int(holder)].name}, which was evicted too"
  }

  name = "{work.name}{if is_task { " (task)" } else { "" }}"
  row = Row { machine: home.name, name, size: work.parcel.size, cost: work.parcel.cost, outcome }
  if entry.fate is not :resume(_) { return row }
  task = home.tasks.first_where(each => each.name == work.name) else panic("only a task is resumed")
  size = task.checkpoint?.size_mb else panic("only a task with a checkpoint is resumed")
  Row { ..row, size, cost: task.cost_seconds - task.seconds_left, left: task.seconds_left }
}

fn check_totals(totals: Str, preserved: Int, to_redo: Int) {
  [first, second] = totals.lines() else panic("not two lines: {totals}")
  expect seconds_in(second.trim_prefix("Computing time to redo: ")) == to_redo
  words = first.trim_prefix("Computing time preserved: ").words().list()
  total = preserved + to_redo
  expect seconds_in(words[0]) == preserved and words[1] == "of" and seconds_in(words[2]) == total
  expect words.size == if total == 0 { 3 } else { 4 }
  if words.get(3) is some(share) {
    percent = number_in(share.trim_prefix("(").trim_suffix("%)"))
    expect percent * total <= 100 * preserved < (percent + 1) * total
  }
}

pub fn check(printed: Str, setup: Scenario, entries: [Entry]) {
  if entries.is_empty() {
    expect printed == "Nothing was at risk.\n"
    return
  }

  var escaped = List<Row>(), resumed = List<Row>(), lost = List<Row>()
  for entry in entries {
    edit rows = if entry.fate is :saved(_) {
      escaped
    } else if entry.fate is :resume(_) {
      resumed
    } else {
      lost
    }

    // The costliest come first, and ties stay in the file's order.
    row = row_for(setup, entry)
    rows.insert(rows.count(other => other.cost >= row.cost), row)
  }

  var parts = printed.split_text("\n\n").list()
  if not resumed.is_empty() {
    expect rows_in(parts.remove(1), "To resume", ["kept", "left", "now on"]) == resumed
  }

  [top, middle, totals] = parts else panic("not three other parts: {printed}")
  expect rows_in(top, "Escaped", ["cost", "now on"]) == escaped
  expect rows_in(middle, "To recompute", ["cost", "why"]) == lost
  preserved = (escaped + resumed).sum(row => row.cost)
  to_redo =
    lost.sum(row => row.cost) + resumed.sum(row => row.left else panic("it has that column"))
  expect preserved + to_redo == entries.sum(entry => Int(entry.work.parcel.cost))
  check_totals(totals, preserved, to_redo)
}
