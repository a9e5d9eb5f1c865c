fn country(name: Str, continent: Str) -> List<Property> {
  [
    Property { key: "NAME", value: "{name}" },
    Property { key: "CONTINENT", value: "{continent}" },
    Property { key: "NOTE", value: none },
  ]
}

fn world() -> List<List<Property>> {
  [country("Spain", "Europe"), country("France", "Europe"), country("Chad", "Africa"), []]
}

fn taken(choice: Choice) -> List<Bool> { world().map(properties => choice.takes(properties)) }

test "a feature is chosen if it matches any --only, or there's none, and no --except" {
  expect taken(Choice {}) == [true, true, true, true]
  expect taken(Choice { only: [("NAME", "Chad"), ("NAME", "Spain")] }) == [true, false, true, false]
  expect taken(Choice { except: [("NAME", "Chad"), ("NAME", "Spain")] })
    == [false, true, false, true]
  expect taken(Choice { only: [("CONTINENT", "Europe")], except: [("NAME", "Spain")] })
    == [false, true, false, false]
}

test "a choice that matches nothing is named, with what it might have been" {
  expect Choice { only: [("NAME", "Chad")], except: [("NAME", "Spain")] }.check(world()) succeeds
  (key, value, advice) = each(
    ("CONTINENT", "europe", `the values of CONTINENT are "Europe", "Africa"`),
    ("NAME", "Europe", `the values of NAME are "Spain", "France", "Chad"`),
    ("name", "Chad", `none has that key, and the file's keys are "NAME", "CONTINENT", "NOTE"`),
    ("NOTE", "null", "no value of NOTE is text, a number or a boolean"),
  )
  pairs: List<(Text, Text)> = [("NAME", "Chad"), (key, value)]
  expect refusal(Choice { only: pairs }, world())
    == "--only {key}={value} matches no feature: {advice}"
  expect refusal(Choice { except: pairs }, world())
    == "--except {key}={value} matches no feature: {advice}"
}

fn refusal(choice: Choice, features: [List<Property>]) -> Text {
  choice.check(features) catch unmatched { return unmatched.message }
  panic("the choice wasn't refused")
}

test "at most 300 values or keys are listed" {
  (count, ending) = each((300, `"299"`), (301, `"299" and 1 more`))
  features: List<List<Property>> = List.filled_by(count, at => {
    [Property { key: "0", value: "{at}" }, Property { key: "{at}", value: none }]
  })

  expect refusal(Choice { only: [(each("0", "x"), "y")] }, features).ends_with(ending)
}
