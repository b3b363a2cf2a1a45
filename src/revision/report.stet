// Writes a quote as text, for the estimator to read.

pub module

import printf
import unicode
import ./drawing { Mm, Range }
import ./pricing { Price }
import ./revision { Quote, SortedGroup, Tally }
import ./routing { ExtraRuns, OperationNumber }
import ./sorting { Fault, Misfit }

pub fn text(quote: Quote) -> Text {
  sections = [
    parts_table(quote),
    quote.groups.map(explanation).join(""),
    price_table(quote.price),
    summary(quote),
  ]
  sections.filter(section => not section.is_empty()).join("\n")
}

fn parts_table(quote: Quote) -> Text {
  var rows: List<List<Text>> = [["After", "Usable", "Rework", "Scrap", "Of which rejects"]]
  for group in quote.groups {
    rows.push(parts_row("{group.after}", group.parts, group.rejects))
  }

  rows.push(parts_row("Total", quote.parts, quote.replacements.free))
  unicode.format_table(rows, [:left, :right, :right, :right, :right])
}

fn parts_row(label: Str, parts: Tally, rejects: Int) -> List<Text> {
  [label, "{parts.usable}", "{parts.rework}", "{parts.scrap}", "{rejects}"]
}

// Says why a group's good parts can't just carry on along the new route.
fn explanation(group: SortedGroup) -> Text {
  keeping = if group.keeps.is_empty() { "" } else { ", keeping {listed(group.keeps)}" }
  var text = ""
  match group.verdict {
    :usable => if group.parts.usable > 0 and not group.keeps.is_empty() {
      text.add("Use {group.parts.usable} after {group.after}{keeping}.\n")
    }
    :rework(rework) => if group.parts.rework > 0 {
      text.add("Rework {group.parts.rework} after {group.after}{keeping}")
      if not rework.goes_back_for.is_empty() {
        text.add(", going back for {listed(rework.goes_back_for)}")
      }

      if not rework.extra_runs.is_empty() { text.add(", with {runs_text(rework.extra_runs)}") }
      text.add(if rework.recuts.is_empty() { ".\n" } else { ":\n" })
      for recut in rework.recuts {
        operations = recut.cuts.map(cut => cut.operation).sorted()
        text.add("  {misfit_text(recut.misfit)}: recut at {listed(operations)}\n")
      }
    }
    :scrap(scrap) => if group.parts.scrap > group.rejects {
      text.add("Scrap {group.parts.scrap - group.rejects} after {group.after}:\n")
      for each in scrap.ruled_out {
        name = printf.replace_control_chars(each.name)
        text.add("  {each.operation} {name} is added, and can't be run after hardening\n")
      }

      for fault in scrap.faults {
        text.add("  {misfit_text(fault.misfit)}: {reason_text(fault)}\n")
      }

      if scrap.is_worth_measuring { text.add("  Measuring these parts may save some.\n") }
    }
  }

  text
}

// As in "an extra run of 20, 25", or "2 extra runs of 20, 1 extra run of 25".
fn runs_text(extra_runs: [ExtraRuns]) -> Text {
  if extra_runs.all(each => each.runs == 1) {
    return "an extra run of {listed(extra_runs.map(each => each.operation))}"
  }

  extra_runs
    .map(
      each => "{each.runs} extra {if each.runs == 1 { "run" } else { "runs" }} of {each.operation}"
    )
    .join(", ")
}

fn listed(numbers: [OperationNumber]) -> Text { numbers.map(number => "{number}").join(", ") }

fn misfit_text(misfit: Misfit) -> Text {
  name = printf.replace_control_chars(misfit.dimension)
  "{name} is {range_text(misfit.size)} and must be {range_text(misfit.wanted)}"
}

fn reason_text(fault: Fault) -> Text {
  if fault.stock_needed == 0 { return fault.reason.text }
  "{fault.reason.text}, as the cuts ahead need {length_text(fault.stock_needed)} to clean up"
}

fn range_text(range: Range) -> Text {
  min = length_text(range.min)
  if range.min == range.max { min } else { "{min} to {length_text(range.max)}" }
}

fn length_text(length: Mm) -> Text { length.text().without_trailing_zeros() }

fn price_table(price: Price) -> Text {
  if price.lines.is_empty() and price.blanks == 0 { return "" }

  var rows: List<List<Text>> = [
    [
      "Added work", "Reworked", "Rework runs", "Replacements", "Planned runs", "Saved runs",
      "Minutes", "EUR",
    ],
  ]
  if price.blanks > 0 {
    rows.push(["Blanks", "", "", "{price.blanks}", "", "", "", "{price.blanks_cost}"])
  }

  for line in price.lines {
    rows.push([
      "{line.operation} {line.name}",
      "{line.reworked}",
      "{line.rework_runs}",
      "{line.replacements}",
      "{line.planned_runs}",
      "{line.saved_runs}",
      "{line.minutes}",
      "{line.cost}",
    ])
  }

  if price.lines.all(line => line.saved_runs == 0) { remove_column(edit rows, 5) }
  if price.lines.all(line => line.planned_runs == 0) { remove_column(edit rows, 4) }

  // With one run for each reworked part, the column of runs would only repeat the one before it.
  if price.lines.all(line => line.rework_runs == line.reworked) { remove_column(edit rows, 2) }

  unicode.format_table(rows, [:left, :right, :right, :right, :right, :right, :right, :right])
}

fn remove_column(edit rows: List<List<Text>>, at: Size) {
  for edit row in rows { _ = row.remove(at) }
}

fn summary(quote: Quote) -> Text {
  var text = ""

  // Unstarted parts matter only to these runs.
  if quote.price.lines.any(line => line.planned_runs > 0 or line.saved_runs > 0) {
    text.add("Unstarted parts: {quote.unstarted}\n")
  }

  text += """
    Replacements: {quote.replacements.charged} charged, and {quote.replacements.free} free for earlier rejects
    Added machine time: {quote.price.minutes} minutes
    Change quote: EUR {quote.price.total}

    """
  for name in quote.needs_other_blank {
    text.add("The planned blank doesn't suit the new {printf.replace_control_chars(name)}. ")
    text.add("Check that blank_cost is for one that does.\n")
  }

  text
}
