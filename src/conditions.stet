// Reads and writes a rule's conditions in a clerk's words, such as "over 2 up to 31.5". They're
// words and not signs, since a spreadsheet takes a cell such as "=2" or "2-5" for something else.
import ./regions { Measure, Region, Span }
import ./zones { Zone }

pub type Kilograms = Decimal(3)

pub data InvalidCondition { problem: Text }

table unit(measure: Measure) -> Str {
  :weight          => "kg"
  :length or :size => "cm"
}

// Weights are written in kilograms and kept in grams.
pub fn number_text(measure: Measure, value: Int) -> Text {
  if measure is :weight {
    Kilograms.units(value).text().without_trailing_zeros()
  } else {
    "{value}"
  }
}

// A number beyond the depot's limit is refused, since it's most likely in the wrong unit.
fn parse_number(measure: Measure, word: Str) -> Int {
  most = measure.limits.until - 1
  (number, expected) = match measure {
    :weight => (Kilograms.read(word)?.units, "a number with up to three decimals")
    :length | :size => (word.to_int(), "a whole number")
  }

  if number is some(value) and 0 <= value <= most { return value }

  fail InvalidCondition {
    problem: "\"{word}\" isn't {expected} from 0 to {number_text(measure, most)} {unit(measure)}",
  }
}

pub fn parse_span(measure: Measure, cell: Str) -> Span {
  lowered = cell.lower_ascii()
  words = lowered.words().list()
  if words is ["any"] { return measure.limits }

  (from, rest) = match words {
    ["from", number, ..] => (parse_number(measure, number), words[2..])
    ["over", number, ..] => (parse_number(measure, number) + 1, words[2..])
    else => (measure.limits.from, words[..])
  }

  until = match rest {
    ["under", number] => parse_number(measure, number)
    ["up", "to", number] => parse_number(measure, number) + 1
    [] if not words.is_empty() => measure.limits.until
    else => fail InvalidCondition {
      problem: "write \"any\", or limits such as \"over 2\", \"up to 5\" or \"from 2 under 5\"",
    }
  }

  Span { from, until }.overlap(measure.limits)
}

pub fn parse_zones(cell: Str) -> List<Zone> {
  lowered = cell.lower_ascii()
  words = lowered.words().list()
  if words is ["any"] { return Region {}.zones }

  if words.is_empty() or words.any(word => Zone.from_name(word) is none) {
    names = Zone.all.map(zone => zone.name).join(" ")
    fail InvalidCondition { problem: "write \"any\", or some of these zones: {names}" }
  }

  Zone.all.filter(zone => words.has(zone.name))
}

// Uses whichever word gives the rounder number: "over 120", and not "from 121".
fn span_text(measure: Measure, span: Span) -> Text {
  var limits = List<Text>()
  if span.from > measure.limits.from {
    (word, value) = if span.from % 10 == 1 { ("over", span.from - 1) } else { ("from", span.from) }
    limits.push("{word} {number_text(measure, value)}")
  }

  if span.until < measure.limits.until {
    (word, value) = if span.until % 10 == 1 {
      ("up to", span.until - 1)
    } else {
      ("under", span.until)
    }

    limits.push("{word} {number_text(measure, value)}")
  }

  if limits.is_empty() { "any" } else { limits.join(" ") }
}

fn zones_text(listed: [Zone]) -> Text { "zone " + listed.map(zone => zone.name).join(" or ") }

pub fn describe(region: Region) -> Text {
  var parts = List<Text>()
  if not Zone.all.all(zone => region.zones.has(zone)) { parts.push(zones_text(region.zones)) }

  for measure in Measure.all {
    span = region.span(measure)
    if span != measure.limits {
      parts.push("{measure.name} {span_text(measure, span)} {unit(measure)}")
    }
  }

  if parts.is_empty() { "any parcel" } else { parts.join(", ") }
}

// Gives every zone, and both ends of every measure, even where the region sets no limit.
pub fn describe_in_full(region: Region) -> Text {
  var text = zones_text(region.zones)
  for measure in Measure.all {
    span = region.span(measure)
    (least, greatest) = (number_text(measure, span.from), number_text(measure, span.until - 1))
    text += ", {measure.name} {least} to {greatest} {unit(measure)}"
  }

  text
}
