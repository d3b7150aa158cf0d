// Turns a day's scans into one line for each parcel, which is billed or held.
import ./manifests { Column, Scan }
import ./money { Money, Price }
import ./parcels { Postcode }
import ./quotes { Quote, Stop }
import ./regions { Shipment }
import ./requests { Request, Sides }
import ./surcharges { Surcharge }
import ./tariffs { Tariff }
import ./zones { UnknownZone }

pub data Charge { rule_name: Text, price: Price }

// The charges are in the order of the table's list. `was` is the other total, if the parcel has
// been compared.
pub data Billed {
  postcode: Postcode,
  shipment: Shipment,
  charges: List<Charge>,
  total: Money,
  was: Money? = none,
}

pub fn Billed.change(self) -> Money? { @total - try @was }

pub type Hold =
  | bad_cell(row: Int, column: Column)
  | disagreement
  | unknown_zone(why: UnknownZone, postcode: Postcode)
  | stopped(Stop)

pub type Outcome = billed(Billed) | held(Hold)

pub data Line { customer: Text, parcel: Text, rows: List<Int>, outcome: Outcome }

// A scan with no parcel number stands by itself.
type Identity = numbered(Text) | unnumbered(row: Int)

fn identity(scan: Scan) -> Identity {
  if scan.parcel.is_empty() { :unnumbered(scan.row) } else { :numbered(scan.parcel) }
}

pub fn lines(tariff: Tariff, scans: [Scan]) -> List<Line> {
  var found = List<Line>()
  for _, own in scans.group_by(scan => identity(scan)) { found.push(line_for(tariff, own)) }
  found
}

// The scans are all those of one parcel.
fn line_for(tariff: Tariff, scans: [Scan]) -> Line {
  require not scans.is_empty()

  outcome = Outcome.billed(price(tariff, agreed_request(scans))) catch Hold(why) {
    Outcome.held(why)
  }

  first = scans[0]
  Line {
    customer: first.customer,
    parcel: first.parcel,
    rows: scans.map(scan => scan.row),
    outcome,
  }
}

fn agreed_request(scans: [Scan]) -> Request {
  require not scans.is_empty()

  // A bad cell in any row comes before a disagreement.
  requests = scans.map(scan => request_of(scan))
  for at, request in requests {
    if scans[at].customer != scans[0].customer or not are_alike(request, requests[0]) {
      fail Hold.disagreement
    }
  }

  requests[0]
}

fn request_of(scan: Scan) -> Request {
  match scan.reading {
    :good(request) => request
    :bad(column) => fail Hold.bad_cell(scan.row, column)
  }
}

fn are_alike(first: Request, second: Request) -> Bool {
  first.postcode == second.postcode
    and first.weight == second.weight
    and in_order(first.sides) == in_order(second.sides)
}

fn in_order(sides: Sides) -> (Int, Int, Int) {
  shortest = min(sides.a, min(sides.b, sides.c))
  longest = max(sides.a, max(sides.b, sides.c))
  (shortest, sides.a + sides.b + sides.c - shortest - longest, longest)
}

fn price(tariff: Tariff, request: Request) -> Billed {
  postcode = request.postcode
  zone = zones.look_up(postcode) catch UnknownZone(why) { fail Hold.unknown_zone(why, postcode) }
  shipment = Shipment { zone, parcel: request.parcel() }
  priced = quotes.quote(tariff.rules, shipment) catch stop { fail Hold.stopped(stop) }
  charges = tariff.surcharges.map(surcharge => charge_for(priced, surcharge))
  Billed { postcode, shipment, charges, total: priced.total() }
}

fn charge_for(priced: Quote, surcharge: Surcharge) -> Charge {
  rule = priced.charges.first_where(charge => charge.surcharge == surcharge)
    else panic("a quote has a charge for each listed surcharge")
  Charge { rule_name: rule.name, price: rule.price }
}
