import ./samples { number, reading, usual_limits }

fn change(baseline: Str, tonight: Str) -> Text {
  "{phase_change(number(baseline), number(tonight))}"
}

test "a phase change goes the short way around" {
  expect change("10", "12.5") == "2.5"
  expect change("359", "1") == "2"
  expect change("1", "359") == "-2"
  expect change("179", "-179") == "2"
  expect change("-720", "360") == "0"
  expect change("0", "1e30") == "-80"
}

test "half a turn is 180, whichever way it went" {
  expect change("0", each("180", "-180", "540")) == "180"
  expect change("0", "180.000001") == "-179.999999"
}

test "agrees with adding or removing a turn at a time" (baseline: i16, tonight: i16) {
  var expected = Int(tonight) - baseline
  while expected > 180 { expected -= 360 }
  while expected <= -180 { expected += 360 }
  expect change("{baseline}", "{tonight}") == "{expected}"
}

fn rounded(exact: Str, places: PhasePlaces) -> Text {
  round_phase_change(number(exact), places).format(min_places: places)
}

test "a change that's exactly halfway is rounded away from zero" {
  expect rounded("10.125", 2) == "10.13"
  expect rounded("-10.125", 2) == "-10.13"
  expect rounded("10.124999999999999999999999999999", 2) == "10.12"
  expect rounded("-0.5", 0) == "-1"
}

test "a change that rounds to zero has no minus sign" {
  expect rounded("-0.004", 2) == "0.00"
  expect rounded("-0.4", 0) == "0"
}

test "a change that rounds to half a turn is 180, whichever way it went" {
  expect rounded(each("179.995", "180", "-179.999", "-179.995"), 2) == "180.00"
  expect rounded("-179.994999", 2) == "-179.99"
  expect rounded("-179.5", 0) == "180"
  expect rounded("-179.9999995", 6) == "180.000000"
}

fn drift_to(amplitude: Str, phase: Str) -> Drift {
  measure(reading("2", "3.3"), reading(amplitude, phase), usual_limits())
}

test "a drift that only reaches its limit isn't flagged" {
  expect not drift_to(each("1.6", "2", "2.5"), each("-1.7", "3.3", "8.3", "368.3")).is_flagged()
}

test "the phase is flagged just past its limit, either way" {
  drift = drift_to("2", each("-1.700000000000000000001", "8.300000000000000000001"))
  expect drift.is_phase_past_limit and not drift.is_ratio_past_limit
}

test "the amplitude is flagged just past its limit, either way" {
  drift = drift_to(each("0", "1.599999999999999999999", "2.500000000000000000001"), "3.3")
  expect drift.is_ratio_past_limit and not drift.is_phase_past_limit
}

test "an element with no amplitude in the baseline is flagged once it has some" {
  expect measure(reading("0", "0"), reading("1e-9", "0"), usual_limits()).is_flagged()
  expect not measure(reading("0", "0"), reading("0", "0"), usual_limits()).is_flagged()
}
