import test_tabs { css }
import ./helpers { clamped, forecast_line, outlooks, ringed }
import ./workshop_helpers { edit_corner, faults_shown, measures, winch_field }

with test_tabs

test "the spans' rows follow the clamps, and a game rings the clamp that was ticked first" {
  tab = edit_corner()
  tab.click("Clamp on AB")
  expect measures(tab) == ["AB 40 cm", "BC 30 cm +18.0/s", "AC 50 cm"]
  tab.click("Clamp on BC")
  expect measures(tab) == ["AB 40 cm", "BC 30 cm", "AC 50 cm"]
  expect faults_shown(tab) == ["No span is free. Take a clamp off one."]
  tab.click("Clamp on AC")
  expect measures(tab) == ["AB 40 cm", "BC 30 cm", "AC 50 cm +18.0/s"]
  expect outlooks(tab) == ["Will arrive after 14.0 s."]

  tab.click("Play this web")
  expect ringed(tab, "AB BC AC") == "AB"
  tab.click("Clamp AC")
  expect clamped(tab, "AB BC AC") == ["BC", "AC"]
  expect forecast_line(tab) == "If nothing changes: Pip will go hungry."
}

test "a draft's rows give each span's growth, unless its winch is out of all reason" {
  tab = edit_corner()
  tab.type(winch_field, "150")
  expect tab.is_disabled("Play this web")
  expect measures(tab) == ["AB 40 cm +50.0/s", "BC 30 cm +100.0/s", "AC 50 cm"]
  tab.type(winch_field, "9999")
  expect measures(tab) == ["AB 40 cm +3333.0/s", "BC 30 cm +6666.0/s", "AC 50 cm"]
  tab.type(winch_field, each("10000", "-3"))
  expect measures(tab) == ["AB 40 cm", "BC 30 cm", "AC 50 cm"]
}

test "two knots can't be joined twice" {
  tab = edit_corner()
  expect tab.is_disabled("Join") and tab.is_visible("They're joined.")
}

test "a new ant takes the first spare name, and a new knot goes in a clear spot" {
  tab = edit_corner()
  for _ in 0..3 { tab.click("Add an ant") }
  expect tab.texts(css(".who"))[1..] == ["Moss A to C", "Rue A to C", "Tam A to C"]
  expect outlooks(tab)[1..] == List.filled(3, Text("Will fall 294 cm short. Needs 3 minutes."))
  expect tab.is_disabled("Add an ant")

  tab.click("Remove Moss")
  tab.click("Add an ant")
  expect tab.texts(css(".who strong")) == ["Pip", "Rue", "Tam", "Moss"]

  tab.click("Add a knot")
  expect (tab.value("D's x"), tab.value("D's y")) == ("70", "30")
}
