// Words the program's answers for a person to read.
import printf
import unicode
import ./audit { Flaw }
import ./causes { Cause }
import ./comparison { Comparison }
import ./conditions { describe, describe_in_full, number_text }
import ./findings { Example }
import ./parcels { Parcel, Postcode }
import ./quotes { Quote, Rule, Stop }
import ./regions { Shipment }
import ./surcharges { total_name }
import ./zones { UnknownZone }

// The table's own text may have line breaks or terminal escapes in it.
fn line(text: Str) -> Text { printf.replace_control_chars(text) + "\n" }

fn parcel_text(parcel: Parcel) -> Text {
  "{number_text(:weight, parcel.grams)} kg, {parcel.a}x{parcel.b}x{parcel.c} cm"
}

fn addressed(postcode: Postcode, shipment: Shipment) -> Text {
  "{parcel_text(shipment.parcel)} to {postcode} ({shipment.zone.name})"
}

fn cited(rule: Rule) -> Text { "{rule.name} (row {rule.row})" }

pub fn quote(postcode: Postcode, shipment: Shipment, priced: Quote) -> Text {
  var rows = priced.charges.map(rule => charge_row(rule))
  rows.push([total_name, "{priced.total()}"])

  parcel = shipment.parcel
  line("{addressed(postcode, shipment)}: length {parcel.length()} cm, size {parcel.size()} cm")
    + unicode.format_table(rows, [:left, :right])
}

fn charge_row(rule: Rule) -> List<Text> {
  why = "{rule.reason} [{describe(rule.region)}]"
  [rule.surcharge.name, "{rule.price}", cited(rule), why.trim()]
}

pub fn zone_reason(why: UnknownZone, postcode: Postcode) -> Text { "{why} for {postcode}" }

pub fn stop_reason(stop: Stop) -> Text {
  match stop {
    :gap(surcharge) => "no rule for the {surcharge} surcharge fits"
    :conflict(first, second) => "two rules for the {first.surcharge} surcharge conflict: "
      + "{cited(first)} charges {first.price}, and {cited(second)} charges {second.price}"
  }
}

pub fn flaws(found: [Flaw]) -> Text {
  if found.is_empty() { return line("No gaps or conflicts.") }

  var report = ""
  for flaw in found {
    example = flaw.region.example() else panic("a flaw has a parcel in it")
    report += line(
      "{if flaw.stop is :gap(_) { "Gap" } else { "Conflict" }}: {stop_reason(flaw.stop)}"
    )
    report += line("  where: {describe(flaw.region)}")
    report += line("  example: {parcel_text(example.parcel)}, zone {example.zone.name}")
  }

  gaps = found.count(flaw => flaw.stop is :gap(_))
  conflicts = found.size - gaps
  report
    + line("{gaps.with_noun("gap", "gaps")} and {conflicts.with_noun("conflict", "conflicts")}.")
}

pub fn differences(compared: Comparison) -> Text {
  var report = ""
  for cause, finding in compared.findings.by_cause {
    example = finding.example
    report += line(cause_text(cause))
    report += line("  example: {addressed(example.postcode, example.shipment)}")
    report += line("  {totals_text(example)}")
    if finding.reach is some(reach) { report += line("  reach: {describe_in_full(reach)}") }
  }

  for codes in compared.unpriced {
    report += line("Not compared: {codes.first} to {codes.last}, where {codes.why}.")
  }

  tried = compared.tried.with_commas()
  different = compared.findings.different
  if different == 0 {
    return report + line("All {tried} parcels tried have their old price.")
  }

  report + line("Different: {different.with_commas()} of the {tried} parcels tried.")
}

fn cause_text(cause: Cause) -> Text {
  match cause {
    :repriced(rule, old_price) => "Changed: {cited(rule)} charges {rule.price} for {rule.surcharge}, where the old code charged {old_price}"
    :dropped(surcharge, old_price) =>
      "Changed: the table has no {surcharge} surcharge, where the old code charged {old_price}"
    :stopped(stop) => "Stopped: {stop_reason(stop)}"
  }
}

fn totals_text(example: Example) -> Text {
  new_total = example.new_total else return "old total {example.old_total}, and now no quote"
  "old total {example.old_total}, new total {new_total}"
}
