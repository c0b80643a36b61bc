// Writes the ledger for a person to read.
import unicode
import ./ledger { Entry, Fate }
import ./scenario { Scenario }

pub fn write(setup: Scenario, entries: [Entry]) -> Text uses nothing {
  // What's saved is in the first section and counts as preserved. All the rest is in the second.
  spec saved = entries.filter(entry => entry.fate is :saved(_))
  spec others = entries.filter(entry => entry.fate is not :saved(_))
  claim if not entries.is_empty() {
    result
      == section(setup, "Escaped", "now on", saved)
        + section(setup, "To recompute", "why", others)
        + summary(total_cost(saved), total_cost(entries))
  }

  if entries.is_empty() { return "Nothing was at risk.\n" }
  escaped = entries.filter(entry => entry.fate is :saved(_))
  lost = entries.filter(entry => entry.fate is :recompute(_))
  section(setup, "Escaped", "now on", escaped)
    + section(setup, "To recompute", "why", lost)
    + summary(total_cost(escaped), total_cost(entries))
}

fn total_cost(entries: [Entry]) -> Int { entries.sum(entry => Int(entry.work.parcel.cost)) }

// The costliest come first.
fn section(setup: Scenario, title: Str, last_heading: Str, entries: [Entry]) -> Text {
  // Its table has the headings, and then one row for each entry.
  claim if not entries.is_empty() {
    any unicode.format_table(rows, _) returned table {
      result == "{title}: {entries.size}\n{table}\n"
        and rows.size == 1 + entries.size
        and is_permutation(rows[1..], entries.map(entry => row(setup, entry)))
    }
  }

  if entries.is_empty() { return "{title}: nothing\n\n" }
  var rows: List<List<Text>> = [["  machine", "name", "size", "cost", last_heading]]
  by_cost = entries.sorted_by(entry => -entry.work.parcel.cost)
  rows += by_cost.map(entry => row(setup, entry))
  prove identical(rows[1..], by_cost.map(entry => row(setup, entry)))
  "{title}: {entries.size}\n{unicode.format_table(rows, [:left, :left, :right, :right])}\n"
}

fn row(setup: Scenario, entry: Entry) -> List<Text> {
  work = entry.work
  [
    "  {setup.name_of(work.home)}",
    if work.seconds_left > 0 { "{work.name} (task)" } else { work.name },
    "{work.parcel.size.with_commas()} MB",
    duration(work.parcel.cost),
    explain(setup, entry.fate),
  ]
}

fn explain(setup: Scenario, fate: Fate) -> Text {
  match fate {
    :saved(holder) => setup.name_of(holder)
    :recompute(:unfinished) => "not finished"
    :recompute(:never_arrived) => "none of it got out"
    :recompute(:partial(megabytes)) => "only {megabytes.with_commas()} MB got out"
    :recompute(:holder_evicted(holder)) => "reached {setup.name_of(holder)}, which was evicted too"
  }
}

// The share is rounded down, so that 100% means all of it.
fn summary(preserved: Int, total: Int) -> Text {
  share = if total == 0 { "" } else { " ({i128(preserved) * 100 / total}%)" }
  "Computing time preserved: {duration(preserved)} of {duration(total)}{share}\n"
    + "Computing time to redo: {duration(total - preserved)}\n"
}

fn duration(seconds: Int) -> Text {
  "{seconds / 3600}:{(seconds / 60 % 60).zero_pad(2)}:{(seconds % 60).zero_pad(2)}"
}

test duration {
  0       => "0:00:00"
  3599    => "0:59:59"
  360_061 => "100:01:01"
}

expect summary(999, 1000).contains("(99%)")
expect summary(0, 0).starts_with("Computing time preserved: 0:00:00 of 0:00:00\n")
