// Writes a quote as text, for the estimator to read.

pub module

import printf
import unicode
import ./drawing { Mm, Range }
import ./pricing { Price }
import ./revision { Quote, SortedGroup, Tally }
import ./routing { ExtraRuns, OperationNumber }
import ./sorting { Fault, Misfit }

pub fn text(quote: Quote) -> Text {
  sections = [
    parts_table(quote),
    quote.groups.map(explanation).join(""),
    price_table(quote.price),
    summary(quote),
  ]
  sections.filter(section => not section.is_empty()).join("\n")
}

fn parts_table(quote: Quote) -> Text {
  var rows: List<List<Text>> = [["After", "Usable", "Rework", "Scrap", "Of which rejects"]]
  for group in quote.groups {
    rows.push(parts_row("{group.after}", group.parts, group.rejects))
  }

  rows.push(parts_row("Total", quote.parts, quote.replacements.free))
  unicode.format_table(rows, [:left, :right, :right, :right, :right])
}

fn parts_row(label: Str, parts: Tally, rejects: Int) -> List<Text> {
  [label, "{parts.usable}", "{parts.rework}", "{parts.scrap}", "{rejects}"]
}

// Says why a group's good parts can't just carry on along the new route.
fn explanation(group: SortedGroup) -> Text {
  keeping = if group.keeps.is_empty() { "" } else { ", keeping {listed(group.keeps)}" }
  var text = ""
  match group.verdict {
    :usable => if group.parts.usable > 0 and not group.keeps.is_empty() {
      text.add("Use {group.parts.usable} after {group.after}{keeping}.\n")
    }
    :rework(rework) => if group.parts.rework > 0 {
      text.add("Rework {group.parts.rework} after {group.after}{keeping}")
      if not rework.goes_back_for.is_empty() {
        text.add(", going back for {listed(rework.goes_back_for)}")
      }

      if not rework.extra_runs.is_empty() { text.add(", with {runs_text(rework.extra_runs)}") }
      text.add(if rework.recuts.is_empty() { ".\n" } else { ":\n" })
      for recut in rework.recuts {
        operations = recut.cuts.map(cut => cut.operation).sorted()
        text.add("  {misfit_text(recut.misfit)}: recut at {listed(operations)}\n")
      }
    }
    :scrap(scrap) => if group.parts.scrap > group.rejects {
      text.add("Scrap {group.parts.scrap - group.rejects} after {group.after}:\n")
      for each in scrap.ruled_out {
        name = printf.replace_control_chars(each.name)
        text.add("  {each.operation} {name} is added, and can't be run after hardening\n")
      }

      for fault in scrap.faults {
        text.add("  {misfit_text(fault.misfit)}: {reason_text(fault)}\n")
      }

      if scrap.is_worth_measuring { text.add("  Measuring these parts may save some.\n") }
    }
  }

  text
}

// As in "an extra run of 20, 25", or "2 extra runs of 20, 1 extra run of 25".
fn runs_text(extra_runs: [ExtraRuns]) -> Text {
  if extra_runs.all(each => each.runs == 1) {
    return "an extra run of {listed(extra_runs.map(each => each.operation))}"
  }

  extra_runs
    .map(
      each => "{each.runs} extra {if each.runs == 1 { "run" } else { "runs" }} of {each.operation}"
    )
    .join(", ")
}

fn listed(numbers: [OperationNumber]) -> Text { numbers.map(number => "{number}").join(", ") }

fn misfit_text(misfit: Misfit) -> Text {
  name = printf.replace_control_chars(misfit.dimension)
  "{name} is {range_text(misfit.size)} and must be {range_text(misfit.wanted)}"
}

fn reason_text(fault: Fault) -> Text {
  if fault.stock_needed == 0 { return fault.reason.text }
  "{fault.reason.text}, as the cuts ahead need {length_text(fault.stock_needed)} to clean up"
}

fn range_text(range: Range) -> Text {
  min = length_text(range.min)
  if range.min == range.max { min } else { "{min} to {length_text(range.max)}" }
}

fn length_text(length: Mm) -> Text { length.text().without_trailing_zeros() }

// One column of the price table.
data Column {
  heading: Text,
  for_blanks: Text = "",
  for_lines: List<Text>,
  align: unicode.Align = :right,
  is_shown: Bool = true,
}

fn price_columns(price: Price) -> List<Column> {
  lines = price.lines
  [
    Column {
      heading: "Added work",
      for_blanks: "Blanks",
      for_lines: lines.map(line => "{line.operation} {line.name}"),
      align: :left,
    },
    Column { heading: "Reworked", for_lines: lines.map(line => "{line.reworked}") },
    Column {
      heading: "Rework runs",
      for_lines: lines.map(line => "{line.rework_runs}"),
      // With one run for each reworked part, it would only repeat the column before it.
      is_shown: lines.any(line => line.rework_runs != line.reworked),
    },
    Column {
      heading: "Replacements",
      for_blanks: "{price.blanks}",
      for_lines: lines.map(line => "{line.replacements}"),
    },
    Column {
      heading: "Planned runs",
      for_lines: lines.map(line => "{line.planned_runs}"),
      is_shown: lines.any(line => line.planned_runs != 0),
    },
    Column {
      heading: "Saved runs",
      for_lines: lines.map(line => "{line.saved_runs}"),
      is_shown: lines.any(line => line.saved_runs != 0),
    },
    Column { heading: "Minutes", for_lines: lines.map(line => "{line.minutes}") },
    Column {
      heading: "EUR",
      for_blanks: "{price.blanks_cost}",
      for_lines: lines.map(line => "{line.cost}"),
    },
  ]
}

fn price_table(price: Price) -> Text {
  if price.lines.is_empty() and price.blanks == 0 { return "" }

  var columns = price_columns(price)
  columns.retain(column => column.is_shown)

  var rows: List<List<Text>> = [columns.map(column => column.heading)]
  if price.blanks > 0 { rows.push(columns.map(column => column.for_blanks)) }
  for at in 0..price.lines.size { rows.push(columns.map(column => column.for_lines[at])) }

  unicode.format_table(rows, columns.map(column => column.align))
}

fn summary(quote: Quote) -> Text {
  var text = ""

  // Unstarted parts matter only to these runs.
  if quote.price.lines.any(line => line.planned_runs > 0 or line.saved_runs > 0) {
    text.add("Unstarted parts: {quote.unstarted}\n")
  }

  text += """
    Replacements: {quote.replacements.charged} charged, and {quote.replacements.free} free for earlier rejects
    Added machine time: {quote.price.minutes} minutes
    Change quote: EUR {quote.price.total}

    """
  for name in quote.needs_other_blank {
    text.add("The planned blank doesn't suit the new {printf.replace_control_chars(name)}. ")
    text.add("Check that blank_cost is for one that does.\n")
  }

  text
}
