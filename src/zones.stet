// The zones that the table can name, and the check on what the old lookup returns.
import ./legacy { Legacy }
import ./parcels { Postcode }

pub table Zone | old_name: Str {
  local        | "LOCAL"
  mainland     | "MAINLAND"
  remote       | "REMOTE"
  island       | "ISLAND"
}

// `answer` is what the old lookup returned.
pub data UnknownZone { answer: Text? }

pub UnknownZone is Shown {
  fn text(self) -> Text {
    name = @answer else return "the old lookup gives no zone"
    "the old lookup gives the unknown zone \"{name}\""
  }
}

pub fn look_up(postcode: Postcode) -> Zone {
  // A zone is never guessed, and a known one is never refused.
  claim if succeeds { was_found_in(postcode, result) }

  claim if fails UnknownZone(_) {
    every Legacy.zone_for(_) returned answer {
      every zone: Zone { answer != zone.old_name }
    }
  }

  claim if fails UnknownZone(why) { was_unknown(postcode, why) }

  answer = Legacy.zone_for(postcode)
  Zone.all.first_where(zone => answer == zone.old_name) else fail UnknownZone { answer }
}

// The old lookup was asked about the postal code, and named this zone.
pub spec fn was_found_in(postcode: Postcode, zone: Zone) -> Bool {
  any Legacy.zone_for(asked) returned answer { asked == postcode and answer == zone.old_name }
}

// The old lookup was asked about the postal code, and gave this answer, which isn't a zone's name.
pub spec fn was_unknown(postcode: Postcode, why: UnknownZone) -> Bool {
  any Legacy.zone_for(asked) returned answer {
    asked == postcode and answer == why.answer and every zone: Zone { answer != zone.old_name }
  }
}

pub spec fn was_asked_about(number: Int) -> Bool {
  any Legacy.zone_for(asked) returned _ { asked == number.zero_pad(4) }
}

pub spec fn was_named(zone: Zone) -> Bool {
  any Legacy.zone_for(_) returned answer { answer == zone.old_name }
}

pub type Answer = known(Zone) | unknown(UnknownZone)

// A run of postal codes for which the old lookup gives one answer.
pub data District { first: Postcode, last: Postcode, zone: Answer }

// Asks about every postal code there is, since the lookup has one-code exceptions.
pub fn districts() -> List<District> {
  // Both ends of a district are in its zone.
  claim if succeeds {
    every district in result {
      if district.zone is :known(zone) {
        was_found_in(district.first, zone) and was_found_in(district.last, zone)
      }
    }
  }

  // No postal code is skipped, and no zone that the lookup names is left without a district.
  claim if succeeds {
    every number in 0..10_000 { was_asked_about(number) }
  }

  claim if succeeds {
    every zone: Zone {
      if was_named(zone) {
        any district in result { district.zone == :known(zone) }
      }
    }
  }

  var found = List<District>()
  for number in 0..10_000 {
    postcode = Postcode(number.zero_pad(4))
    zone = Answer.known(look_up(postcode)) catch UnknownZone(why) { Answer.unknown(why) }
    if edit found.last() is some(district) and district.zone == zone {
      district.last = postcode
    } else {
      found.push(District { first: postcode, last: postcode, zone })
    }
  }

  found
}
