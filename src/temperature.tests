test "a value in °C is written and judged as that plain number" (value: Celsius) {
  kept = of_celsius(value)
  expect kept.rounded_up() == value and json.encode(kept) == json.encode(value)
  expect json.decode<Temperature>(json.encode(value)) == kept
  expect json.decode<Temperature>("\"{value}\"") == kept
  expect kept.is_below(value + 0.01) and not kept.is_below(value)
}

fn complaint<T: Json + Owned>(text: Str) -> Text {
  _ = json.decode<List<T?>>("[{text}]") catch e { return "{e}" }
  "accepted"
}

test "JSON is refused just as it is for a plain number of °C" {
  text = each("10000.01", "-10001", "0.123", "1e999", `"x"`, "true", `{"steps":1}`)
  expect complaint<Celsius>(text) != "accepted"
  expect complaint<Temperature>(text) == complaint<Celsius>(text)
}

test "a value in °F is rounded up to be shown" {
  for (written, shown) in [
    ("34", "1.12"),
    ("33.99", "1.11"),
    ("33.8", "1.00"),
    ("31.99", "0.00"),
    ("26.59", "-3.00"),
    ("26.58", "-3.01"),
  ] {
    expect json.encode(of_fahrenheit(json.decode<Fahrenheit>(written))) == shown
  }
}
