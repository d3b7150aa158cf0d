// The command line. README.md has examples, and the exit codes.
import cli
import glue
import io
import system
import ./audit
import ./baselines { Baseline, gains_only_its_was }
import ./bill_csv
import ./billing { Line }
import ./comparison
import ./inputs { BadInput, read_baseline, read_manifests, read_table }
import ./manifests { Scan }
import ./quotes { Rule, Stop, is_stopped }
import ./regions { Shipment }
import ./reports
import ./requests { Request, is_requested, stops_request }
import ./surcharges { total_name }
import ./takings
import ./tariffs { Tariff }
import ./zones

// Prices parcel surcharges from a decision table, a CSV file such as tariff.csv.
type Command =
  | quote(table: cli.File, Request)  // price a parcel, and show the rule behind each charge
  | check(table: cli.File)  // find the table's gaps and conflicts
  | compare(table: cli.File)  // find parcels that the old code prices differently
  | bill(table: cli.File, manifest: ManifestFiles, BillOptions)  // bill one or more days' scans

type ManifestFiles = List<cli.File> where it.size > 0

data BillOptions {
  against: cli.File?,  // also price the parcels by another table, or by the old code if it's "old"
}

Command is cli.Cli

BillOptions is cli.Cli { against as "--against OTHER" }

table Exit  | code: u8 {
  ok        | 0
  stopped   | 1
  found     | 1
  held      | 1
  bad_input | 2
  broken    | 3
}

data Failure { exit: Exit, message: Text }

fn print(text: Str) {
  claim if succeeds { io.printed() == text.bytes }

  io.write_stdout(text) catch e {
    fail Failure { exit: :broken, message: "output was lost: {e}" }
  }
}

fn quote(tariff: Tariff, request: Request) -> Exit {
  // No price is shown without a known zone for this postal code, and a quote for that zone. What's
  // shown is this table's quote for the parcel that was asked for.
  claim before print(text) {
    any zones.look_up(postcode) returned zone {
      postcode == request.postcode and any quotes.quote(used, shipment) returned priced {
        used == tariff.rules
          and shipment.zone == zone
          and is_requested(shipment.parcel, request)
          and text == reports.quote(postcode, shipment, priced)
      }
    }
  }

  // Nobody is charged a surcharge that the table doesn't list, or one that's named as the total is.
  claim before reports.quote(_, _, priced) {
    every charge in priced.charges {
      tariff.surcharges.has(charge.surcharge) and charge.surcharge.name != total_name
    }
  }

  // A quote has exactly one charge for each surcharge that the table does list.
  claim before reports.quote(_, _, priced) {
    every surcharge in tariff.surcharges {
      priced.charges.count(charge => charge.surcharge == surcharge) == 1
    }
  }

  claim if succeeds { print.calls.size == 1 and result == :ok }

  // A quote only stops for an unknown zone, or for a gap or a conflict that this parcel is in,
  // which is the one that's named. It isn't refused in any other way.
  claim if fails Failure(failure) and failure.exit == :stopped {
    zones.look_up(postcode: request.postcode) failed zones.UnknownZone or any stop: Stop {
      stops_request(stop, tariff.rules, request)
        and failure.message == "no quote: {reports.stop_reason(stop)}"
    }
  }

  claim if fails Failure(failure) and failure.exit != :stopped { print failed Failure }

  zone = zones.look_up(request.postcode) catch zones.UnknownZone(e) {
    fail Failure { exit: :stopped, message: "no quote: {reports.zone_reason(e, request.postcode)}" }
  }

  shipment = Shipment { zone, parcel: request.parcel() }
  priced = quotes.quote(tariff.rules, shipment) catch stop {
    fail Failure { exit: :stopped, message: "no quote: {reports.stop_reason(stop)}" }
  }

  print(reports.quote(request.postcode, shipment, priced))
  :ok
}

fn check(rules: [Rule]) -> Exit {
  // The table passes exactly when it can price every parcel.
  claim if succeeds {
    (result == :ok) == every shipment: Shipment { not is_stopped(rules, shipment) }
  }

  claim before print(text) {
    any audit.flaws(used) returned flaws { used == rules and text == reports.flaws(flaws) }
  }

  claim if succeeds { print.calls.size == 1 }
  claim if fails Failure(_) { print failed Failure }

  found = audit.flaws(rules)
  print(reports.flaws(found))
  if found.is_empty() { :ok } else { :found }
}

fn compare(rules: [Rule]) -> Exit {
  // The table passes exactly when there's no example to show.
  claim if succeeds {
    any comparison.compare(used) returned found {
      used == rules and (result == :ok) == found.findings.by_cause.is_empty()
    }
  }

  claim before print(text) {
    any comparison.compare(used) returned found {
      used == rules and text == reports.differences(found)
    }
  }

  claim if succeeds { print.calls.size == 1 }
  claim if fails Failure(_) { print failed Failure }

  compared = comparison.compare(rules)
  print(reports.differences(compared))
  if compared.findings.different == 0 { :ok } else { :found }
}

// These are the lines that the table gives the scans. A baseline has only added its totals.
spec fn are_lines_for(lines: [Line], tariff: Tariff, scans: [Scan], against: Baseline?) -> Bool {
  any billing.lines(used, scanned) returned plain {
    identical(used, tariff)
      and scanned == scans
      and lines.size == plain.size
      and every at, line in lines {
        if against is some(baseline) {
          gains_only_its_was(line, plain[at], baseline)
        } else {
          line == plain[at]
        }
      }
  }
}

fn bill(tariff: Tariff, scans: [Scan], against: Baseline?) -> Exit {
  // The bill is made of these scans' lines and their sums, under this table's surcharges.
  claim before bill_csv.format(surcharges, lines, sums, has_was) {
    identical(surcharges, tariff.surcharges)
      and are_lines_for(lines, tariff, scans, against)
      and has_was == (against is not none)
      and any takings.add_up(added, columns) returned made {
        added == lines and columns == surcharges.size and identical(made, sums)
      }
  }

  // It's printed in one piece, and not at all if the old code fails.
  claim before print(text) {
    any bill_csv.format(_, _, _, _) returned written { text == written }
  }

  claim if succeeds { print.calls.size == 1 }
  claim if fails glue.LibraryError(_) { print never called }

  // No parcel stops the bill, and the exit code says whether any is held.
  claim if fails Failure(_) { print failed Failure }
  claim if succeeds {
    any bill_csv.format(_, lines, _, _) returned _ {
      result == if lines.any(line => line.outcome is :held(_)) { Exit.held } else { Exit.ok }
    }
  }

  var lines = billing.lines(tariff, scans)
  if against is some(baseline) { baselines.fill_in_was(edit lines, baseline) }
  sums = takings.add_up(lines, tariff.surcharges.size)
  print(bill_csv.format(tariff.surcharges, lines, sums, has_was: against is not none))
  if sums.all.held == 0 { :ok } else { :held }
}

spec fn was_read(rules: [Rule]) -> Bool {
  any tariffs.parse(_) returned parsed { parsed.rules == rules }
}

fn run(command: Command) -> Exit {
  claim before quote(tariff, request) {
    command is :quote(_, asked)
      and request == asked
      and any tariffs.parse(_) returned parsed { parsed == tariff }
  }

  claim before check(rules) { was_read(rules) }
  claim before compare(rules) { was_read(rules) }
  claim before bill(tariff, scans, against) {
    command is :bill(file, files, options)
      and any read_table(named) returned read { named == file and identical(read, tariff) }
      and any read_manifests(named) returned read { named == files and read == scans }
      and (against is none) == (options.against is none)
      and if against is some(:other_table(rules)) { was_read(rules) }
  }

  claim if succeeds {
    match command {
      :quote(_, _) => any quote(_, _) returned exit { result == exit }
      :check(_) => any check(_) returned exit { result == exit }
      :compare(_) => any compare(_) returned exit { result == exit }
      :bill(_, _, _) => any bill(_, _, _) returned exit { result == exit }
    }
  }

  claim never uses print except [quote, check, compare, bill]
  claim never uses Stdout except [print]

  match command {
    :quote(file, request) => quote(read_table(file), request)
    :check(file) => check(read_table(file).rules)
    :compare(file) => compare(read_table(file).rules)
    :bill(file, files, options) => {
      tariff = read_table(file)
      against = options.against.map(other => read_baseline(other))
      bill(tariff, read_manifests(files), against)
    }
  }
}

fn main() -> u8 {
  command = cli.read<Command>("surcharge") catch e { return cli.report(e) }
  exit = run(command) catch e {
    failure = match e {
      Failure(known) => known
      BadInput(bad) => Failure { exit: :bad_input, message: bad.message }
      glue.LibraryError(error) => Failure {
        exit: :broken,
        message: "the old code failed: {error.message}",
      }
    }

    return io.report(failure.exit.code, "surcharge: {system.unquoted_line(failure.message)}")
  }

  exit.code
}
