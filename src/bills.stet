// Writes a bill as CSV.
import csv
import ./billing { Hold, Line }
import ./reports
import ./surcharges { Surcharge, total_name }
import ./takings { Sums, Takings }

pub fn as_csv(surcharges: Set<Surcharge>, lines: [Line], takings: Takings) -> Text {
  var headings = surcharges.map(surcharge => surcharge.name)
  headings.push(total_name)

  var out = csv.Writer.for_programs(',', line_ending: :lf)
  write_row(edit out, ["line", "customer", "parcel", "rows"], headings, "why")
  for line in lines { write_line(edit out, line, headings.size) }
  for customer, sums in takings.by_customer { write_sums(edit out, "customer", customer, sums) }
  write_sums(edit out, "all", "", takings.all)
  out.take_text()
}

fn write_line(edit out: csv.Writer, line: Line, amount_count: Size) {
  rows = line.rows.map(row => "{row}").join(" ")
  match line.outcome {
    :held(hold) => {
      blanks = List.filled(amount_count, Text(""))
      write_row(edit out, ["held", line.customer, line.parcel, rows], blanks, hold_reason(hold))
    }
    :billed(billed) => {
      var amounts = billed.charges.map(charge => "{charge.price}")
      amounts.push("{billed.total}")
      why = billed.charges.map(charge => charge.rule_name).join("; ")
      write_row(edit out, ["billed", line.customer, line.parcel, rows], amounts, why)
    }
  }
}

fn write_sums(edit out: csv.Writer, kind: Str, customer: Str, sums: Sums) {
  var amounts = sums.charges.map(amount => "{amount}")
  amounts.push("{sums.total}")
  why = "{sums.billed} billed; {sums.held} held"
  write_row(edit out, [kind, customer, "", ""], amounts, why)
}

fn write_row(edit out: csv.Writer, labels: [Str; 4], amounts: [Text], why: Str) {
  for label in labels { out.write_cell(label) }
  for amount in amounts { out.write_cell(amount) }
  out.write_cell(why)
  out.end_row()
}

fn hold_reason(hold: Hold) -> Text {
  match hold {
    :bad_cell(row, column) => "row {row}: bad {column.name}"
    :disagreement => "its rows disagree"
    :unknown_zone(why, postcode) => reports.zone_reason(why, postcode)
    :stopped(stop) => reports.stop_reason(stop)
  }
}
