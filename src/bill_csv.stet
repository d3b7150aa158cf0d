// Writes a bill as CSV.
import csv
import ./billing { Hold, Line }
import ./manifests { Row }
import ./money { Money }
import ./reports
import ./surcharges { Surcharge, total_name }
import ./takings { Sums, Takings }

pub fn format(surcharges: Set<Surcharge>, lines: [Line], takings: Takings, has_was: Bool) -> Text {
  var headings = surcharges.map(surcharge => surcharge.name)
  headings.push(total_name)
  if has_was { headings.extend(["was", "change"]) }

  var out = csv.Writer.for_programs(',', line_ending: :lf)
  write_row(edit out, ["line", "customer", "parcel", "rows"], headings, "why")
  for line in lines { write_line(edit out, line, headings.size, has_was) }
  for customer, sums in takings.by_customer {
    write_sums(edit out, "customer", customer, sums, has_was)
  }

  write_sums(edit out, "all", "", takings.all, has_was)
  out.take_text()
}

fn write_line(edit out: csv.Writer, line: Line, amount_count: Size, has_was: Bool) {
  rows = line.rows.map(row => row_label(row)).join(" ")
  match line.outcome {
    :held(hold) => {
      blanks = List.filled(amount_count, Text(""))
      write_row(edit out, ["held", line.customer, line.parcel, rows], blanks, hold_reason(hold))
    }
    :billed(billed) => {
      var amounts = billed.charges.map(charge => "{charge.price}")
      amounts.push("{billed.total}")
      var why = billed.charges.map(charge => charge.rule_name).join("; ")
      if has_was {
        amounts.extend([amount_or_blank(billed.was), amount_or_blank(billed.change())])
        if billed.was is none { why += "; not compared" }
      }

      write_row(edit out, ["billed", line.customer, line.parcel, rows], amounts, why)
    }
  }
}

fn write_sums(edit out: csv.Writer, kind: Str, customer: Str, sums: Sums, has_was: Bool) {
  var amounts = sums.charges.map(amount => "{amount}")
  amounts.push("{sums.total}")
  var why = "{sums.billed} billed; {sums.held} held"
  if has_was {
    amounts.extend(["{sums.was}", "{sums.change}"])
    if sums.compared < sums.billed { why += "; {sums.billed - sums.compared} not compared" }
  }

  write_row(edit out, [kind, customer, "", ""], amounts, why)
}

fn write_row(edit out: csv.Writer, labels: [Str; 4], amounts: [Text], why: Str) {
  for label in labels { out.write_cell(label) }
  for amount in amounts { out.write_cell(amount) }
  out.write_cell(why)
  out.end_row()
}

fn amount_or_blank(amount: Money?) -> Text { amount.map(known => "{known}") else "" }

fn row_label(row: Row) -> Text {
  if row.manifest is some(name) { "{name}:{row.number}" } else { "{row.number}" }
}

fn row_in_words(row: Row) -> Text {
  if row.manifest is some(name) { "{name} row {row.number}" } else { "row {row.number}" }
}

fn hold_reason(hold: Hold) -> Text {
  match hold {
    :bad_row(row, :cell_count) => "{row_in_words(row)}: wrong number of cells"
    :bad_row(row, :cell(column)) => "{row_in_words(row)}: bad {column.name}"
    :disagreement => "its rows disagree"
    :unknown_zone(why, postcode) => reports.zone_reason(why, postcode)
    :stopped(stop) => reports.stop_reason(stop)
  }
}
