// Checks single values of a profile. Each failure names the CAAML element that's at fault.
import ./caaml { BadProfile, Measure }
import ./heights { Measured }

pub fn required(element: Str, written: Text?) -> Text {
  written else fail BadProfile { reason: "{element} is missing" }
}

pub fn length(element: Str, written: Measure?) -> Measured {
  measure = written else fail BadProfile { reason: "{element} is missing" }
  heights.parse_length(measure.number, measure.unit) else fail BadProfile {
    reason: "{element} is \"{measure.number} {measure.unit}\", not 0 to 1000 m in mm, cm or m",
  }
}

// Reads a code that may be left out. One that's there has to be understood.
pub fn code<T: Owned>(element: Str, written: Text?, parse: fn(Str) -> T?) -> T? {
  text = try written
  if text == "n/a" { return none }
  value = parse(text) else fail BadProfile { reason: "{element} has the unknown code \"{text}\"" }
  value
}
