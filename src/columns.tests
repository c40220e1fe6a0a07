fn header(names: Str) -> Columns { from_header(names.split(',').list(), 1, Units {}) }

test "columns are found by their names, in any order" {
  expect header("time,temperature,heat_flow") == without_header(Units {})
  expect header("t,T,q") == without_header(Units {})
  expect header("Index,DSC/(mW/mg),Temp./°C,Time/min")
    == Columns { width: 4, time: 3, temperature: 2, heat_flow: 1, units: Units {} }
}

test "a header's units take the place of the assumed ones" {
  si = Units { time: :s, temperature: :kelvin }
  expect header("Time (s),Sample Temperature [K],Heat Flow (W/g)").units == si
  expect from_header(["time_min", "temp_degC", "HF"], 1, si).units == Units {}
  expect from_header(["Time", "Temperature", "HeatFlow"], 1, si).units == si
}

test "a header that leaves a doubt is rejected" {
  expect header("time,temperature,mass") fails Rejection.missing_column(1, "heat flow")
  expect header("time,ΔT (K),temp,dsc") fails Rejection.repeated_column(1, "temperature")
  expect header("time (ms),temp,dsc") fails Rejection.unknown_unit(1, "time (ms)")
  expect header("time,temp (°F),dsc") fails Rejection.unknown_unit(1, "temp (°F)")
  expect header("time temp dsc") fails Rejection.shared_column(1)
}
