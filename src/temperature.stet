// What a probe reported, kept exactly. Most values in °F fall between two hundredths of a °C, and
// rounding one either way could give credit that wasn't earned.
import format
import json { Json }
import server/store
import ./protocol { Celsius, Degrees }

// A hundredth of a °C is nine of these, and a hundredth of a °F is five.
type Steps = Int where -9_000_000 <= it <= 9_000_000

// `steps` counts 900ths of a °C from 0 °C.
pub data Temperature { steps: Steps }

pub Temperature is store.Row {
  version = 2

  // Version 1 was a plain number of °C.
  fn upgrade(take saved: Celsius) -> Temperature { of_celsius(saved) }
}

// JSON has it in °C, with two decimal places.
pub Temperature is Json {
  fn put_to(self, edit out: json.Out, depth: format.Levels) {
    Json.put_to(@rounded_up(), edit out, depth)
  }

  fn get_from<I: format.Reader of json.In>(edit input: I, depth: format.Levels) -> Temperature? {
    value: Celsius? = Json.get_from(edit input, depth)
    value.map(of_celsius)
  }
}

pub fn of_celsius(value: Celsius) -> Temperature {
  claim result.steps == steps_in(value)

  // It's shown and judged as that plain number is.
  claim result.rounded_up() == value
  claim every bound: Degrees { result.is_below(bound) == (value < bound) }

  Temperature { steps: value.units * 9 }
}

// A logger may write °F with the same digits, and in the same range, as it may °C.
pub type Fahrenheit = Degrees where -10_000 <= it <= 10_000

pub fn of_fahrenheit(value: Fahrenheit) -> Temperature {
  // It's (F − 32) × 5 / 9 °C, with nothing rounded away.
  claim result.steps * 9 == (steps_in(value) - steps_in(32)) * 5

  Temperature { steps: (value - 32).units * 5 }
}

// Limits and corrections are whole hundredths. So this is at or below one just when the exact
// value is.
pub fn Temperature.rounded_up(self) -> Celsius {
  claim rounds_up_to(@steps, result)

  Degrees.units(@steps.ceil_div(9))
}

pub fn Temperature.is_below(self, bound: Degrees) -> Bool {
  claim result == (@steps < steps_in(bound))

  Degrees.units(@steps.floor_div(9)) < bound
}

// The claims compare temperatures in steps, where nothing is rounded.
pub spec fn steps_in(degrees: Degrees) -> Int { degrees.units * 9 }

// `shown` is no colder than the exact value, and is less than a hundredth warmer.
pub spec fn rounds_up_to(steps: Int, shown: Degrees) -> Bool {
  steps <= steps_in(shown) < steps + steps_in(0.01)
}
