// What `compare` has found: an example and a reach for each cause of a difference.
import ./causes { Cause }
import ./money { Money }
import ./parcels { Postcode }
import ./regions { Bound, Region, Shipment, has_bound, is_inside }

// `new_total` is none if the quote stops.
pub data Example {
  postcode: Postcode,
  shipment: Shipment,
  old_total: Money,
  new_total: Money?,
  cause_count: Int,
}

// The reach is the smallest region with all the parcels whose total the cause changes. A cause that
// stops quotes has none.
pub data Finding { example: Example, reach: Region? = none }

// `different` counts the parcels that have been added.
pub type Findings {
  pub readonly different: Int = 0,
  pub readonly by_cause: Map<Cause, Finding> = Map(),
}
  // Every example really has two different totals.
  claim every _, finding in @by_cause { finding.example.new_total != finding.example.old_total }

  // A difference is never counted without being shown.
  claim @different >= 0 and (@different == 0) == @by_cause.is_empty()

pub fn Findings.new() -> Findings { Findings {} }

pub spec fn Findings.is_within_reach(self, cause: Cause, shipment: Shipment) -> Bool {
  opaque
  @by_cause.get(cause)?.reach is some(reach) and is_inside(shipment, reach)
}

pub spec fn Findings.is_bound_of(self, cause: Cause, bound: Bound) -> Bool {
  opaque
  @by_cause.get(cause)?.reach is some(reach) and has_bound(reach, bound)
}

// No cause has been lost, and no reach has shrunk.
pub spec fn Findings.keep_all_of(self, before: Findings) -> Bool {
  every cause: Cause {
    if before.by_cause.has(cause) { @by_cause.has(cause) }
  }
    and every cause: Cause {
      every shipment: Shipment {
        if before.is_within_reach(cause, shipment) { @is_within_reach(cause, shipment) }
      }
    }
}

// Adds a parcel under each of its causes. `changed` has all the parcels whose totals change with
// it, and is none if its quote stops.
pub fn Findings.add(edit self, found: [Cause], example: Example, changed: Region?) {
  require not found.is_empty(), example.new_total != example.old_total

  // Nothing is lost, or left out.
  claim @keep_all_of(old self)
  claim every cause in found { @by_cause.has(cause) }
  claim every cause in found {
    every shipment: Shipment {
      if changed is some(region) and is_inside(shipment, region) {
        @is_within_reach(cause, shipment)
      }
    }
  }

  // Nothing is made up.
  claim every cause, finding in @by_cause {
    (old @by_cause).get(cause)?.example == finding.example
      or (found.has(cause) and finding.example == example)
  }

  claim every cause: Cause {
    every bound: Bound {
      if @is_bound_of(cause, bound) {
        (old self).is_bound_of(cause, bound)
          or (found.has(cause) and changed is some(region) and has_bound(region, bound))
      }
    }
  }

  @different += 1
  for cause in found {
    edit finding = @by_cause.get_or_insert_by(cause, () => Finding { example })

    // The best example has the fewest causes, so that its totals show one edit by itself.
    if example.cause_count < finding.example.cause_count { finding.example = example }
    if changed is some(region) {
      finding.reach = if finding.reach is some(reach) { reach.around(region) } else { region }
    }
  }
}
