// A parcel and where it's going, as someone asks to have it priced.
import cli
import ./conditions { Kilograms }
import ./parcels { Parcel, Postcode, Side }
import ./quotes { Rule, Stop, is_reason }
import ./regions { Shipment }
import ./zones

pub data Request {
  postcode: Postcode,  // the postal code, such as 8100
  weight: Weight,      // the weight, such as 21.5
  sides: Sides,        // the sides in any order, such as 130x40x30
}

Request is cli.Cli {
  postcode as "--to CODE", weight as "--kg KG", sides as "--cm AxBxC"
}

pub type Weight = Kilograms where 0.001 <= it <= 70

pub data Sides { a: Side, b: Side, c: Side }

Sides is Shown {
  fn text(self) -> Text { "{@a}x{@b}x{@c}" }
}

pub Sides is FromText {
  misfit = "must be three whole numbers from 1 to 270, such as 130x40x30"

  fn read(text: Str) -> Sides? {
    // Each side is the number that was typed for it.
    claim if result is some(sides) {
      typed = text.parts('x')
      typed.size == 3
        and parsed_int(typed[0]) == sides.a
        and parsed_int(typed[1]) == sides.b
        and parsed_int(typed[2]) == sides.c
    }

    [a, b, c] = text.split('x').list() else return none
    Sides { a: try read_side(a), b: try read_side(b), c: try read_side(c) }
  }
}

fn read_side(text: Str) -> Side? { Side.of(try text.to_int()) }

pub fn Request.parcel(self) -> Parcel {
  Parcel { grams: @weight.units, a: @sides.a, b: @sides.b, c: @sides.c }
}

pub spec fn is_requested(parcel: Parcel, request: Request) -> Bool {
  parcel.grams == request.weight.units
    and (parcel.a, parcel.b, parcel.c) == (request.sides.a, request.sides.b, request.sides.c)
}

pub spec fn stops_request(stop: Stop, rules: [Rule], request: Request) -> Bool {
  any zones.look_up(postcode) returned zone {
    postcode == request.postcode and every parcel: Parcel {
      if is_requested(parcel, request) { is_reason(stop, rules, Shipment { zone, parcel }) }
    }
  }
}
