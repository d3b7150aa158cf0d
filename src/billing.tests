import ./legacy { Legacy }
import ./samples { edited, lines_of, supplied }

fn outcome_of(rows: [Str], tariff: Str = supplied()) -> Outcome {
  [line] = lines_of(rows, tariff) else panic("the rows are one parcel's")
  line.outcome
}

const ferry = "P1,Acme,8100,2.5,210x20x30"

test "a parcel's charges are in the order of the table's list" {
  expect outcome_of([ferry], edited("weight; size; area", "area; weight; size")) is :billed(billed)
    and billed.charges.map(charge => "{charge.rule_name} {charge.price}")
      == ["A5 7.00", "W1 0.00", "S4 18.00"]
    and billed.total == 25.00
}

test "a parcel has one line, in the order of its first row and with that row's customer" {
  found = lines_of(["B,Cole,,,", ",Bolt,,,", "A,Acme,,,", "b,Dunn,,,", ",Bolt,,,", "a,Acme,,,"])
  expect found.map(line => "{line.parcel}/{line.customer} {line.rows.map(row => row.number)}")
    == ["B/Cole [2, 5]", "/Bolt [3]", "A/Acme [4, 7]", "/Bolt [6]"]
}

test "rows that agree are billed as one is" {
  sides = each("210x20x30", "210x30x20", "20x210x30", "20x30x210", "30x210x20", "30x20x210")
  expect outcome_of([ferry, "p1,ACME,8100,2.50,{sides}", ferry]) == outcome_of([ferry])
}

test "rows that differ are held, even if they'd cost the same" {
  (before, after) =
    each(("Acme", "Bolt"), ("8100", "8101"), ("2.5", "2.501"), ("20x30", "25x25"), ("x30", "x31"))
  expect outcome_of([ferry, ferry, ferry.replace(before, after)]) == :held(:disagreement)
}

test "the earliest bad row comes before a disagreement, and that before an unknown zone" {
  nowhere = "P1,Acme,0500,1,1x1x1"
  expect outcome_of([nowhere, ferry, "P1,Acme,8100,1,", "P1,,8100,1,1x1x1"])
    == :held(:bad_row(Row { number: 4 }, :cell(:cm)))
  expect outcome_of([nowhere, ferry]) == :held(:disagreement)
  expect Legacy.zone_for never called
  expect outcome_of([nowhere]) == :held(:unknown_zone(UnknownZone { answer: none }, "0500"))
}

test "a gap or a conflict holds the parcel" {
  expect outcome_of([ferry], edited("island,under 21", "island,under 2"))
    is :held(:stopped(:gap(_)))
  expect outcome_of([ferry], edited("island,from 21,", "island,from 2,"))
    is :held(:stopped(:conflict(_, _)))
}
