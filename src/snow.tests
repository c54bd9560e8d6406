test "a subclass belongs to its class, except for crusts and graupel" {
  expect class_of("FCxr") == :facets
  expect class_of("MFpc") == :melt_forms
  expect class_of("MFcr") == :crust
  expect class_of("PPgp") == :graupel
  expect Grain.parse(each("", "fc", "FCzz", "hoar")) is none
}

test "the hand scale rises from fist to ice" {
  codes = ["F-", "F", "F+", "F-4F", "4F-", "4F", "1F", "P", "P-K", "K+", "I"]
  expect codes.filter_map(level_of) == [4, 6, 8, 9, 10, 12, 18, 24, 27, 32, 36]
  expect Hardness.parse(each("", "+", "-", "2F", "F--", "F-4F-1F")) is none
}

expect Hardness.graded(Hardness { code: "F", level: 6 }, Hardness { code: "1F", level: 18 })
  == Hardness { code: "F/1F", level: 12 }
