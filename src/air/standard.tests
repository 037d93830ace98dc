import ./samples { delhi, standard_json }

// Returns why the example is refused once `from` has been replaced with `to`.
fn refusal(from: Str, to: Str) -> Text {
  _ = Standard.parse(standard_json.replace(from, to)) catch e { return "{e}" }
  "accepted"
}

test "the example is read" {
  rules = delhi()
  expect rules.limit_band() == 1
  expect rules.find_pollutant("CO") == 4
  expect rules.find_pollutant("co") is none
  expect rules.pollutants[4].daily == :highest
}

test "rules that contradict each other are refused" {
  expect refusal(`"Poor"`, `"Good"`).contains("two bands have the same name")
  expect refusal(`"SO2"`, `"NO2"`).contains("two pollutants have the same name")
  expect refusal(`"limit": "Satisfactory"`, `"limit": "Fine"`).contains("limit isn't the name")
  expect refusal("250, 380]", "250]").contains("one breakpoint for each band")
  expect refusal("[30, 60,", "[60, 30,").contains("each higher than the one before")
  expect refusal(`"top_index": 100`, `"top_index": 50`).contains("a higher top_index")
  expect refusal(`"min_pollutants": 3`, `"min_pollutants": 7`).contains("more than there are")
  expect refusal(`["PM2.5",`, `["PM25",`).contains("isn't a pollutant's")
  expect refusal(`"average_hours": 8`, `"average_hours": 5`).contains("above average_hours")
  expect refusal(`"max_possible": 100,`, `"min_possible": 101, "max_possible": 100,`)
    .contains("above max_possible")
}

test "no rule can ask for a band without evidence" {
  expect refusal(`"min_pollutants": 3`, `"min_pollutants": 0`).contains("min_pollutants")
  expect refusal(`_per_day": 16`, `_per_day": 0`).contains("min_hours_per_day")
  expect refusal(`_per_average": 6`, `_per_average": 0`).contains("min_hours_per_average")
}

test "numbers are accepted up to the bounds that keep the arithmetic exact, and no further" {
  for (from, field, highest, beyond) in [
    (`"max_possible": 100,`, "max_possible", "1000000,", "1000000.000001,"),
    (`"top_index": 500`, "top_index", "1000000", "1000001"),
    (`"average_hours": 8`, "average_hours", "8784", "8785"),
    (`"min_hours_per_day": 16`, "min_hours_per_day", "24", "25"),
  ] {
    expect refusal(from, "\"{field}\": {highest}") == "accepted"
    expect refusal(from, "\"{field}\": {beyond}").contains(field)
  }

  expect refusal("380]", "{each("1000000000", "380.001")}]") == "accepted"
  expect refusal("380]", "{each("1000000000.001", "380.0001")}]").contains("breakpoints")
}

test "a rule may be as strict or as lax as still makes sense" {
  expect refusal(`"min_pollutants": 3`, "\"min_pollutants\": {each(1, 6)}") == "accepted"
  expect refusal(`"max_possible": 100,`, `"min_possible": 100, "max_possible": 100,`) == "accepted"
  expect refusal(`"stuck_hours": 6`, `"stuck_hours": 2`) == "accepted"

  // Every reading would be stuck.
  expect refusal(`"stuck_hours": 6`, `"stuck_hours": 1`).contains("stuck_hours")
}

test "a misspelled rule is refused" {
  expect refusal("needs_one_of", "need_one_of").contains("need_one_of")
}
