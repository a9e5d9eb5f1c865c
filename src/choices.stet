// Which of a file's features the editor has chosen, by --only and --except.
import json

// The value is none if it's a null, a list or an object, which nothing matches.
pub data Property { key: Text, value: Text? }

// Each pair is a key and a value.
pub data Choice { only: List<(Text, Text)> = [], except: List<(Text, Text)> = [] }

pub fn Choice.is_empty(self) -> Bool { @only.is_empty() and @except.is_empty() }

fn matches(pair: (Text, Text), properties: [Property]) -> Bool {
  properties.any(property => property.key == pair.0 and property.value == pair.1)
}

spec fn has_pair(properties: [Property], pair: (Text, Text)) -> Bool {
  any property in properties { property.key == pair.0 and property.value == some(pair.1) }
}

pub fn Choice.takes(self, properties: [Property]) -> Bool {
  claim result
    == ((@only.size == 0 or any pair in @only { has_pair(properties, pair) })
      and every pair in @except { not has_pair(properties, pair) })

  (@only.is_empty() or @only.any(pair => matches(pair, properties)))
    and not @except.any(pair => matches(pair, properties))
}

// An --only or an --except that matches no feature.
pub data Unmatched { message: Text }

const most_listed = 300

fn listed(texts: [Text]) -> Text {
  distinct = Set.of(texts).keys()
  shown = distinct.first_items(most_listed).map(text => json.quote(text)).join(", ")
  if distinct.size > most_listed { "{shown} and {distinct.size - most_listed} more" } else { shown }
}

// Returns what the editor may have meant.
fn hint(key: Str, features: [List<Property>]) -> Text {
  found = features.flat_map(properties => properties.filter(property => property.key == key))
  if found.is_empty() {
    keys = features.flat_map(properties => properties.map(property => property.key))
    if keys.is_empty() { return "the file has no properties" }
    return "none has that key, and the file's keys are {listed(keys)}"
  }

  values = found.filter_map(property => property.value)
  if values.is_empty() { return "no value of {key} is text, a number or a boolean" }
  "the values of {key} are {listed(values)}"
}

// Fails if any part of the choice matches no feature, since a typo would silently drop a country.
pub fn Choice.check(self, features: [List<Property>]) {
  claim succeeds
    == (every pair in @only {
      any properties in features { has_pair(properties, pair) }
    }
      and every pair in @except {
        any properties in features { has_pair(properties, pair) }
      })

  for pair in @only { check_pair("--only", pair, features) }
  for pair in @except { check_pair("--except", pair, features) }
}

fn check_pair(option: Str, pair: (Text, Text), features: [List<Property>]) {
  if features.any(properties => matches(pair, properties)) { return }

  fail Unmatched {
    message: "{option} {pair.0}={pair.1} matches no feature: {hint(pair.0, features)}",
  }
}
