// Turns scans into one line for each parcel, which is billed or held.
import ./manifests { Fault, Row, Scan }
import ./money { Money, Price }
import ./parcels { Postcode }
import ./quotes { Quote, Stop, cents_for, charges_for, is_stopped }
import ./regions { Shipment }
import ./requests { Request, Sides, is_requested, stops_request }
import ./surcharges { Surcharge }
import ./tariffs { Tariff }
import ./zones { UnknownZone, was_found_in, was_unknown }

pub data Charge { rule_name: Text, price: Price }

// The charges are in the order of the table's list. `was` is the other total, if the parcel has
// been compared.
pub data Billed {
  postcode: Postcode,
  shipment: Shipment,
  charges: List<Charge>,
  total: Money,
  was: Money? = none,
}

pub fn Billed.change(self) -> Money? {
  claim result?.units == if @was is some(was) { @total.units - was.units } else { none }

  @total - try @was
}

pub type Hold =
  | bad_row(row: Row, fault: Fault)
  | disagreement
  | unknown_zone(why: UnknownZone, postcode: Postcode)
  | stopped(Stop)

pub type Outcome = billed(Billed) | held(Hold)

pub data Line { customer: Text, parcel: Text, rows: List<Row>, outcome: Outcome }

// A scan with no parcel number stands by itself.
type Identity = numbered(Text) | unnumbered(row: Row)

fn identity(scan: Scan) -> Identity {
  if scan.parcel.is_empty() { :unnumbered(scan.row) } else { :numbered(scan.parcel) }
}

spec fn is_same_parcel(first: Scan, second: Scan) -> Bool {
  first.parcel == second.parcel and (first.parcel != "" or first.row == second.row)
}

spec fn are_same_sides(first: Sides, second: Sides) -> Bool {
  (a, b, c) = (first.a, first.b, first.c)
  other = (second.a, second.b, second.c)
  other == (a, b, c)
    or other == (a, c, b)
    or other == (b, a, c)
    or other == (b, c, a)
    or other == (c, a, b)
    or other == (c, b, a)
}

// A row is only repeated if its manifest is named twice, and then it has the same parcel.
spec fn has_one_parcel_per_row(scans: [Scan]) -> Bool {
  every first in scans {
    every second in scans { first.row != second.row or first.parcel == second.parcel }
  }
}

spec fn are_readable(scans: [Scan]) -> Bool {
  every scan in scans { scan.reading is :good(_) }
}

// The first scan asks for this, and each of the others agrees with it.
spec fn agree_on(scans: [Scan], request: Request) -> Bool {
  scans.size > 0 and scans[0].reading == :good(request) and every scan in scans {
    scan.customer == scans[0].customer
      and scan.reading is :good(own)
      and own.postcode == request.postcode
      and own.weight == request.weight
      and are_same_sides(own.sides, request.sides)
  }
}

// The table quotes the parcel, and these are that quote's total and its charges, each in the column
// of its surcharge.
spec fn is_as_quoted(billed: Billed, tariff: Tariff) -> Bool {
  columns = tariff.surcharges.keys()
  not is_stopped(tariff.rules, billed.shipment)
    and billed.total.units == cents_for(tariff.rules, billed.shipment)
    and billed.charges.size == columns.size
    and every at, charge in billed.charges {
      any rule in charges_for(tariff.rules, billed.shipment) {
        rule.surcharge == columns[at]
          and rule.name == charge.rule_name
          and rule.price == charge.price
      }
    }
}

spec fn is_priced(billed: Billed, tariff: Tariff, request: Request) -> Bool {
  billed.postcode == request.postcode
    and was_found_in(request.postcode, billed.shipment.zone)
    and is_requested(billed.shipment.parcel, request)
    and is_as_quoted(billed, tariff)
}

// `quote` would stop for this reason.
spec fn is_unpriced(hold: Hold, tariff: Tariff, request: Request) -> Bool {
  match hold {
    :unknown_zone(why, postcode) => postcode == request.postcode and was_unknown(postcode, why)
    :stopped(stop) => stops_request(stop, tariff.rules, request)
    :bad_row(_, _) | :disagreement => false
  }
}

// The reason is true of the scans, and no earlier one is.
spec fn is_first_fault(hold: Hold, scans: [Scan]) -> Bool {
  match hold {
    :bad_row(row, fault) => any at in 0..scans.size {
      scans[at].row == row and scans[at].reading == :bad(fault) and are_readable(scans[..at])
    }
    :disagreement =>
      are_readable(scans) and scans[0].reading is :good(request) and not agree_on(scans, request)
    :unknown_zone(_, _) | :stopped(_) => false
  }
}

// The line is the right one for a parcel that has just these scans.
spec fn is_line_for(line: Line, tariff: Tariff, scans: [Scan]) -> Bool {
  scans.size > 0
    and line.customer == scans[0].customer
    and line.parcel == scans[0].parcel
    and line.rows == scans.map(scan => scan.row)
    and match line.outcome {
      :billed(billed) => scans[0].reading is :good(request)
        and agree_on(scans, request)
        and is_priced(billed, tariff, request)
      :held(hold) => is_first_fault(hold, scans)
        or (scans[0].reading is :good(request)
          and agree_on(scans, request)
          and is_unpriced(hold, tariff, request))
    }
}

pub fn lines(tariff: Tariff, scans: [Scan]) -> List<Line> {
  // Each line is for all the scans of one parcel, and no others.
  claim if succeeds {
    every line in result {
      any first in scans {
        is_line_for(line, tariff, scans.filter(scan => is_same_parcel(scan, first)))
      }
    }
  }

  // No scan is lost, and none is on two lines.
  claim if succeeds {
    every scan in scans {
      any line in result { line.rows.has(scan.row) }
    }
  }

  claim if succeeds and has_one_parcel_per_row(scans) {
    every i in 0..result.size {
      every j in 0..i {
        every row in result[i].rows { not result[j].rows.has(row) }
      }
    }
  }

  // No parcel is billed twice, or both billed and held.
  claim if succeeds {
    every i in 0..result.size {
      every j in 0..i {
        result[i].parcel == "" or result[i].parcel != result[j].parcel
      }
    }
  }

  groups = by_parcel(scans)
  var found = List<Line>()
  for at, own in groups {
    invariant found.size == at and every i in 0..at { is_line_for(found[i], tariff, groups[i]) }

    found.push(line_for(tariff, own))
  }

  // Without this step, it takes a long search to prove that no parcel has two lines.
  prove every i in 0..found.size { found[i].parcel == groups[i][0].parcel }

  prove every i in 0..found.size {
    every scan in groups[i] { found[i].rows.has(scan.row) }
  }

  prove every i in 0..found.size {
    every row in found[i].rows {
      any scan in groups[i] { scan.row == row }
    }
  }

  prove every i in 0..groups.size {
    every scan in groups[i] { scans.has(scan) and is_same_parcel(scan, groups[i][0]) }
  }

  prove if has_one_parcel_per_row(scans) {
    every i in 0..groups.size {
      every j in 0..i {
        every later in groups[i] {
          every earlier in groups[j] { later.row != earlier.row }
        }
      }
    }
  }

  found
}

fn by_parcel(scans: [Scan]) -> List<List<Scan>> {
  claim every own in result {
    own.size > 0 and scans.has(own[0]) and own == scans.filter(scan => is_same_parcel(scan, own[0]))
  }

  claim every scan in scans {
    any own in result { own.has(scan) }
  }

  claim every i in 0..result.size {
    every j in 0..i { not is_same_parcel(result[i][0], result[j][0]) }
  }

  scans.group_by(scan => identity(scan)).values()
}

// The scans are all those of one parcel.
fn line_for(tariff: Tariff, scans: [Scan]) -> Line {
  require not scans.is_empty()

  claim if succeeds { is_line_for(result, tariff, scans) }

  outcome = Outcome.billed(price(tariff, agreed_request(scans))) catch Hold(why) {
    Outcome.held(why)
  }

  first = scans[0]
  Line {
    customer: first.customer,
    parcel: first.parcel,
    rows: scans.map(scan => scan.row),
    outcome,
  }
}

fn agreed_request(scans: [Scan]) -> Request {
  require not scans.is_empty()

  claim if succeeds { agree_on(scans, result) }
  claim if fails Hold(hold) { is_first_fault(hold, scans) }

  // A fault in any row comes before a disagreement.
  requests = scans.map(scan => request_of(scan))
  for at, request in requests {
    if scans[at].customer != scans[0].customer or not are_alike(request, requests[0]) {
      fail Hold.disagreement
    }
  }

  requests[0]
}

fn request_of(scan: Scan) -> Request {
  match scan.reading {
    :good(request) => request
    :bad(fault) => fail Hold.bad_row(scan.row, fault)
  }
}

fn are_alike(first: Request, second: Request) -> Bool {
  first.postcode == second.postcode
    and first.weight == second.weight
    and in_order(first.sides) == in_order(second.sides)
}

fn in_order(sides: Sides) -> (Int, Int, Int) {
  shortest = min(sides.a, min(sides.b, sides.c))
  longest = max(sides.a, max(sides.b, sides.c))
  (shortest, sides.a + sides.b + sides.c - shortest - longest, longest)
}

fn price(tariff: Tariff, request: Request) -> Billed {
  claim if succeeds { is_priced(result, tariff, request) }
  claim if fails Hold(hold) { is_unpriced(hold, tariff, request) }

  postcode = request.postcode
  zone = zones.look_up(postcode) catch UnknownZone(why) { fail Hold.unknown_zone(why, postcode) }
  shipment = Shipment { zone, parcel: request.parcel() }
  priced = quotes.quote(tariff.rules, shipment) catch stop { fail Hold.stopped(stop) }
  charges = tariff.surcharges.map(surcharge => charge_for(priced, surcharge))
  Billed { postcode, shipment, charges, total: priced.total() }
}

fn charge_for(priced: Quote, surcharge: Surcharge) -> Charge {
  rule = priced.charges.first_where(charge => charge.surcharge == surcharge)
    else panic("a quote has a charge for each listed surcharge")
  Charge { rule_name: rule.name, price: rule.price }
}
