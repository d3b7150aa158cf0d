// The command line. README.md has examples, and the exit codes.
import cli
import glue
import io
import system
import ./audit
import ./comparison
import ./conditions { Kilograms }
import ./parcels { Parcel, Postcode, Side }
import ./quotes { Rule, Stop, is_reason, is_stopped }
import ./regions { Shipment }
import ./reports
import ./surcharges { total_name }
import ./tariffs { Tariff }
import ./zones

// Prices parcel surcharges from a decision table, a CSV file such as tariff.csv.
type Command =
  | quote(table: cli.File, Request)  // price a parcel, and show the rule behind each charge
  | check(table: cli.File)           // find the table's gaps and conflicts
  | compare(table: cli.File)         // find parcels that the old code prices differently

data Request {
  postcode: Postcode,  // the postal code, such as 8100
  weight: Weight,      // the weight, such as 21.5
  sides: Sides,        // the sides in any order, such as 130x40x30
}

Command is cli.Cli

Request is cli.Cli {
  postcode as "--to CODE", weight as "--kg KG", sides as "--cm AxBxC"
}

type Weight = Kilograms where 0.001 <= it <= 70

data Sides { a: Side, b: Side, c: Side }

Sides is Shown {
  fn text(self) -> Text { "{@a}x{@b}x{@c}" }
}

Sides is FromText {
  misfit = "must be three whole numbers from 1 to 270, such as 130x40x30"

  fn read(text: Str) -> Sides? {
    // Each side is the number that was typed for it.
    claim if result is some(sides) {
      typed = text.parts('x')
      typed.size == 3
        and parsed_int(typed[0]) == sides.a
        and parsed_int(typed[1]) == sides.b
        and parsed_int(typed[2]) == sides.c
    }

    [a, b, c] = text.split('x').list() else return none
    Sides { a: try read_side(a), b: try read_side(b), c: try read_side(c) }
  }
}

fn read_side(text: Str) -> Side? { Side.of(try text.to_int()) }

table Exit  | code: u8 {
  ok        | 0
  stopped   | 1
  found     | 1
  bad_input | 2
  broken    | 3
}

data Failure { exit: Exit, message: Text }

fn read_table(file: cli.File) -> Tariff {
  text = io.read_text(file.path()) catch e { fail Failure { exit: :bad_input, message: "{e}" } }
  tariffs.parse(text) catch e {
    fail Failure { exit: :bad_input, message: "{file}: {e.problem}" }
  }
}

fn print(text: Str) {
  claim if succeeds { io.printed() == text.bytes }

  io.write_stdout(text) catch e {
    fail Failure { exit: :broken, message: "output was lost: {e}" }
  }
}

spec fn is_requested(parcel: Parcel, request: Request) -> Bool {
  parcel.grams == request.weight.units
    and (parcel.a, parcel.b, parcel.c) == (request.sides.a, request.sides.b, request.sides.c)
}

spec fn stops_request(stop: Stop, rules: [Rule], request: Request) -> Bool {
  any zones.look_up(postcode) returned zone {
    postcode == request.postcode and every parcel: Parcel {
      if is_requested(parcel, request) { is_reason(stop, rules, Shipment { zone, parcel }) }
    }
  }
}

fn quote(tariff: Tariff, request: Request) -> Exit {
  // No price is shown without a known zone for this postal code, and a quote for that zone. What's
  // shown is this table's quote for the parcel that was asked for.
  claim before print(text) {
    any zones.look_up(postcode) returned zone {
      postcode == request.postcode and any quotes.quote(used, shipment) returned priced {
        used == tariff.rules
          and shipment.zone == zone
          and is_requested(shipment.parcel, request)
          and text == reports.quote(postcode, shipment, priced)
      }
    }
  }

  // Nobody is charged a surcharge that the table doesn't list, or one that's named as the total is.
  claim before reports.quote(_, _, priced) {
    every charge in priced.charges {
      tariff.surcharges.has(charge.surcharge) and charge.surcharge.name != total_name
    }
  }

  // A quote has exactly one charge for each surcharge that the table does list.
  claim before reports.quote(_, _, priced) {
    every surcharge in tariff.surcharges {
      priced.charges.count(charge => charge.surcharge == surcharge) == 1
    }
  }

  claim if succeeds { print.calls.size == 1 and result == :ok }

  // A quote only stops for an unknown zone, or for a gap or a conflict that this parcel is in,
  // which is the one that's named. It isn't refused in any other way.
  claim if fails Failure(failure) and failure.exit == :stopped {
    zones.look_up(postcode: request.postcode) failed zones.UnknownZone or any stop: Stop {
      stops_request(stop, tariff.rules, request)
        and failure.message == "no quote: {reports.stop_reason(stop)}"
    }
  }

  claim if fails Failure(failure) and failure.exit != :stopped { print failed Failure }

  zone = zones.look_up(request.postcode) catch zones.UnknownZone(e) {
    fail Failure { exit: :stopped, message: "no quote: {e} for {request.postcode}" }
  }

  sides = request.sides
  parcel = Parcel { grams: request.weight.units, a: sides.a, b: sides.b, c: sides.c }
  shipment = Shipment { zone, parcel }
  priced = quotes.quote(tariff.rules, shipment) catch stop {
    fail Failure { exit: :stopped, message: "no quote: {reports.stop_reason(stop)}" }
  }

  print(reports.quote(request.postcode, shipment, priced))
  :ok
}

fn check(rules: [Rule]) -> Exit {
  // The table passes exactly when it can price every parcel.
  claim if succeeds {
    (result == :ok) == every shipment: Shipment { not is_stopped(rules, shipment) }
  }

  claim before print(text) {
    any audit.flaws(used) returned flaws { used == rules and text == reports.flaws(flaws) }
  }

  claim if succeeds { print.calls.size == 1 }
  claim if fails Failure(_) { print failed Failure }

  found = audit.flaws(rules)
  print(reports.flaws(found))
  if found.is_empty() { :ok } else { :found }
}

fn compare(rules: [Rule]) -> Exit {
  // The table passes exactly when there's no example to show.
  claim if succeeds {
    any comparison.compare(used) returned found {
      used == rules and (result == :ok) == found.examples.is_empty()
    }
  }

  claim before print(text) {
    any comparison.compare(used) returned found {
      used == rules and text == reports.differences(found)
    }
  }

  claim if succeeds { print.calls.size == 1 }
  claim if fails Failure(_) { print failed Failure }

  compared = comparison.compare(rules)
  print(reports.differences(compared))
  if compared.different == 0 { :ok } else { :found }
}

spec fn was_read(rules: [Rule]) -> Bool {
  any tariffs.parse(_) returned parsed { parsed.rules == rules }
}

fn run(command: Command) -> Exit {
  claim before quote(tariff, request) {
    command is :quote(_, asked)
      and request == asked
      and any tariffs.parse(_) returned parsed { parsed == tariff }
  }

  claim before check(rules) { was_read(rules) }
  claim before compare(rules) { was_read(rules) }
  claim if succeeds {
    match command {
      :quote(_, _) => any quote(_, _) returned exit { result == exit }
      :check(_) => any check(_) returned exit { result == exit }
      :compare(_) => any compare(_) returned exit { result == exit }
    }
  }

  claim never uses print except [quote, check, compare]
  claim never uses Stdout except [print]

  match command {
    :quote(file, request) => quote(read_table(file), request)
    :check(file) => check(read_table(file).rules)
    :compare(file) => compare(read_table(file).rules)
  }
}

fn main() -> u8 {
  command = cli.read<Command>("surcharge") catch e { return cli.report(e) }
  exit = run(command) catch e {
    failure = match e {
      Failure(known) => known
      glue.LibraryError(error) => Failure {
        exit: :broken,
        message: "the old code failed: {error.message}",
      }
    }

    return io.report(failure.exit.code, "surcharge: {system.unquoted_line(failure.message)}")
  }

  exit.code
}
