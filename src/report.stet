// Writes the ledger for a person to read.
import unicode
import ./ledger { Entry, Fate }
import ./scenario { Scenario }
import ./units { Parcel }

pub fn write(setup: Scenario, entries: [Entry]) -> Text uses nothing {
  // What's saved is in the first section, what can be resumed in the second, and all the rest in
  // the third. Each entry's time counts once.
  spec saved = entries.filter(entry => entry.fate is :saved(_))
  spec resumable = entries.filter(entry => entry.fate is :resume(_))
  spec others = entries.filter(entry => entry.fate is not :saved(_) | :resume(_))
  claim if not entries.is_empty() {
    result
      == section(setup, "Escaped", ["cost", "now on"], saved)
        + resume_section(setup, resumable)
        + section(setup, "To recompute", ["cost", "why"], others)
        + summary(total_preserved(entries), total_cost(entries))
  }

  if entries.is_empty() { return "Nothing was at risk.\n" }
  escaped = entries.filter(entry => entry.fate is :saved(_))
  checkpointed = entries.filter(entry => entry.fate is :resume(_))
  lost = entries.filter(entry => entry.fate is :recompute(_) | :unfinished(_))
  prove identical(lost, others)
  section(setup, "Escaped", ["cost", "now on"], escaped)
    + resume_section(setup, checkpointed)
    + section(setup, "To recompute", ["cost", "why"], lost)
    + summary(total_preserved(entries), total_cost(entries))
}

fn total_cost(entries: [Entry]) -> Int { entries.sum(entry => Int(entry.work.parcel.cost)) }

fn total_preserved(entries: [Entry]) -> Int {
  // That's the whole cost of what escaped, and what the resumed tasks had done by the notice.
  claim result
    == entries.filter(entry => entry.fate is :saved(_)).sum(entry => entry.work.parcel.cost)
      + entries
        .filter(entry => entry.fate is :resume(_))
        .sum(entry => entry.work.parcel.cost - entry.work.seconds_left)

  entries.sum(entry => entry.preserved())
}

fn resume_section(setup: Scenario, entries: [Entry]) -> Text {
  if entries.is_empty() {
    ""
  } else {
    section(setup, "To resume", ["kept", "left", "now on"], entries)
  }
}

// The costliest come first. All the columns between the name and the last are numbers.
fn section(setup: Scenario, title: Str, last_headings: [Text], entries: [Entry]) -> Text {
  // Its table has the headings, and then one row for each entry.
  claim if not entries.is_empty() {
    any unicode.format_table(rows, _) returned table {
      result == "{title}: {entries.size}\n{table}\n"
        and rows.size == 1 + entries.size
        and is_permutation(rows[1..], entries.map(entry => row(setup, entry)))
    }
  }

  if entries.is_empty() { return "{title}: nothing\n\n" }
  var rows: List<List<Text>> = [["  machine", "name", "size"] + last_headings]
  by_cost = entries.sorted_by(entry => -shown(entry).cost)
  rows += by_cost.map(entry => row(setup, entry))
  prove identical(rows[1..], by_cost.map(entry => row(setup, entry)))
  sides = List.filled(2, unicode.Align.left) + List.filled(last_headings.size, unicode.Align.right)
  "{title}: {entries.size}\n{unicode.format_table(rows, sides)}\n"
}

// What a row gives the size and the cost of.
fn shown(entry: Entry) -> Parcel {
  claim if entry.fate is :saved(_) { result == entry.work.parcel }

  if entry.fate is not :resume(_) { return entry.work.parcel }
  entry.work.checkpoint_parcel() else panic("only a task with a checkpoint is resumed")
}

fn row(setup: Scenario, entry: Entry) -> List<Text> {
  work = entry.work
  var cells: List<Text> = [
    "  {setup.name_of(work.home)}",
    if work.seconds_left > 0 { "{work.name} (task)" } else { work.name },
    "{shown(entry).size.with_commas()} MB",
    duration(shown(entry).cost),
  ]

  if entry.fate is :resume(_) { cells.push(duration(work.seconds_left)) }
  cells + [explain(setup, entry.fate)]
}

fn explain(setup: Scenario, fate: Fate) -> Text {
  match fate {
    :saved(holder) | :resume(holder) => setup.name_of(holder)
    :recompute(:never_arrived) => "none of it got out"
    :recompute(:partial(megabytes)) => "only {megabytes.with_commas()} MB got out"
    :recompute(:holder_evicted(holder)) => "reached {setup.name_of(holder)}, which was evicted too"
    :unfinished(:never_arrived) => "not finished"
    :unfinished(:partial(megabytes)) =>
      "only {megabytes.with_commas()} MB of its checkpoint got out"
    :unfinished(:holder_evicted(holder)) =>
      "its checkpoint reached {setup.name_of(holder)}, which was evicted too"
  }
}

// The share is rounded down, so that 100% means all of it.
fn summary(preserved: Int, total: Int) -> Text {
  share = if total == 0 { "" } else { " ({i128(preserved) * 100 / total}%)" }
  "Computing time preserved: {duration(preserved)} of {duration(total)}{share}\n"
    + "Computing time to redo: {duration(total - preserved)}\n"
}

fn duration(seconds: Int) -> Text {
  "{seconds / 3600}:{(seconds / 60 % 60).zero_pad(2)}:{(seconds % 60).zero_pad(2)}"
}

test duration {
  0       => "0:00:00"
  3599    => "0:59:59"
  360_061 => "100:01:01"
}

expect summary(999, 1000).contains("(99%)")
expect summary(0, 0).starts_with("Computing time preserved: 0:00:00 of 0:00:00\n")
