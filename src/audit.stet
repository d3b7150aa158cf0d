// Finds the gaps and conflicts in a table. It works on whole regions, and doesn't sample parcels.
import ./quotes { Rule, Stop, has_conflict, is_conflict, is_gap, is_reason, is_stopped }
import ./regions { Region, Shipment, has_parcel, is_in_any, is_inside }
import ./surcharges { Surcharge }

// The table can't price any parcel in the region.
pub data Flaw { stop: Stop, region: Region }

fn cut_out(pieces: [Region], cut: Region) -> List<Region> {
  claim every shipment: Shipment {
    is_in_any(shipment, result) == (is_in_any(shipment, pieces) and not is_inside(shipment, cut))
  }

  claim every piece in result { has_parcel(piece) }

  pieces.flat_map(piece => piece.without(cut))
}

// Returns the two as one region, if that takes in no other parcel.
fn joined(first: Region, second: Region) -> Region? {
  claim if result is some(both) {
    every shipment: Shipment {
      is_inside(shipment, both) == (is_inside(shipment, first) or is_inside(shipment, second))
    }
  }

  both = first.around(second)
  if cut_out(both.without(first), second).is_empty() { both } else { none }
}

// Cutting leaves a gap in several pieces, where a clerk would see one missing row.
fn merged(pieces: [Region]) -> List<Region> {
  claim every shipment: Shipment { is_in_any(shipment, result) == is_in_any(shipment, pieces) }
  claim if every piece in pieces { has_parcel(piece) } {
    every whole in result { has_parcel(whole) }
  }

  var wholes = List<Region>()
  for piece in pieces { wholes = with_piece(wholes, piece) }

  wholes
}

fn with_piece(wholes: [Region], piece: Region) -> List<Region> {
  claim every shipment: Shipment {
    is_in_any(shipment, result) == (is_in_any(shipment, wholes) or is_inside(shipment, piece))
  }

  claim if has_parcel(piece) and every whole in wholes { has_parcel(whole) } {
    every whole in result { has_parcel(whole) }
  }

  for at, whole in wholes {
    if joined(whole, piece) is some(both) {
      return with_piece(wholes[..at] + wholes[at + 1..], both)
    }
  }

  wholes + [piece]
}

fn gaps(rules: [Rule], surcharge: Surcharge) -> List<Region> {
  // A parcel is in a reported gap exactly when no rule for the surcharge fits it.
  claim every shipment: Shipment {
    is_in_any(shipment, result) == is_gap(rules, surcharge, shipment)
  }

  claim every region in result { has_parcel(region) }

  var uncovered: List<Region> = [Region {}]
  prove Region {}.example() is not none
  for rule in rules {
    if rule.surcharge == surcharge { uncovered = cut_out(uncovered, rule.region) }
  }

  merged(uncovered)
}

fn conflict(first: Rule, second: Rule) -> Region? {
  // A parcel is in a reported conflict exactly when the two rules disagree about it.
  claim every shipment: Shipment {
    (result is some(region) and is_inside(shipment, region)) == is_conflict(first, second, shipment)
  }

  claim if result is some(region) { has_parcel(region) }

  if first.surcharge != second.surcharge or first.price == second.price { return none }
  both = first.region.overlap(second.region)
  if both.example() is none { none } else { both }
}

spec fn is_reported(shipment: Shipment, found: [Flaw]) -> Bool {
  any flaw in found { is_inside(shipment, flaw.region) }
}

// There's a parcel in the flaw, and what the flaw says is true of every parcel in it.
pub spec fn is_real(flaw: Flaw, rules: [Rule]) -> Bool {
  has_parcel(flaw.region) and every shipment: Shipment {
    if is_inside(shipment, flaw.region) { is_reason(flaw.stop, rules, shipment) }
  }
}

spec fn is_reported_as(stop: Stop, shipment: Shipment, found: [Flaw]) -> Bool {
  any flaw in found { flaw.stop == stop and is_inside(shipment, flaw.region) }
}

spec fn names_every_gap(found: [Flaw], rules: [Rule]) -> Bool {
  every shipment: Shipment {
    every rule in rules {
      if is_gap(rules, rule.surcharge, shipment) {
        is_reported_as(:gap(rule.surcharge), shipment, found)
      }
    }
  }
}

spec fn names_every_conflict(found: [Flaw], rules: [Rule]) -> Bool {
  every shipment: Shipment {
    every j in 0..rules.size {
      every i in 0..j {
        if is_conflict(rules[i], rules[j], shipment) {
          is_reported_as(:conflict(rules[i], rules[j]), shipment, found)
        }
      }
    }
  }
}

fn all_gaps(rules: [Rule]) -> List<Flaw> {
  claim every flaw in result { is_real(flaw, rules) }
  claim names_every_gap(result, rules)
  claim every shipment: Shipment {
    is_reported(shipment, result) == any rule in rules { is_gap(rules, rule.surcharge, shipment) }
  }

  var found = List<Flaw>()
  for at, rule in rules {
    if rules[..at].any(seen => seen.surcharge == rule.surcharge) { continue }
    found += gaps(rules, rule.surcharge).map(region => Flaw { stop: :gap(rule.surcharge), region })
  }

  found
}

fn conflicts_with(second: Rule, earlier: [Rule]) -> List<Flaw> {
  claim every flaw in result { is_real(flaw, earlier + [second]) }
  claim every shipment: Shipment {
    every first in earlier {
      if is_conflict(first, second, shipment) {
        is_reported_as(:conflict(first, second), shipment, result)
      }
    }
  }

  claim every shipment: Shipment {
    is_reported(shipment, result) == any first in earlier { is_conflict(first, second, shipment) }
  }

  earlier.filter_map(first => Flaw {
    stop: :conflict(first, second),
    region: try conflict(first, second),
  })
}

fn all_conflicts(rules: [Rule]) -> List<Flaw> {
  claim every flaw in result { is_real(flaw, rules) }
  claim names_every_conflict(result, rules)
  claim every shipment: Shipment {
    is_reported(shipment, result) == has_conflict(rules, shipment)
  }

  var found = List<Flaw>()
  for at, rule in rules { found += conflicts_with(rule, rules[..at]) }

  found
}

pub fn flaws(rules: [Rule]) -> List<Flaw> {
  // A parcel is in a reported flaw exactly when it meets a gap or a conflict.
  claim every shipment: Shipment { is_reported(shipment, result) == is_stopped(rules, shipment) }

  // Each flaw names the surcharge or the two rules at fault, and one flaw never hides another.
  claim every flaw in result { is_real(flaw, rules) }
  claim names_every_gap(result, rules) and names_every_conflict(result, rules)

  all_gaps(rules) + all_conflicts(rules)
}
