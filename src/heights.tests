test "lengths are converted to centimeters" {
  expect parse_length("12.5", "cm") == 12.5
  expect parse_length("125", "mm") == 12.5
  expect parse_length("1.25e-1", "m") == 12.5
  expect parse_length("33.300000000000004", "cm") == 33.3
  expect parse_length("-0.000008", "cm") == 0
}

test "what isn't a length is refused" {
  expect parse_length(each("", "deep", "-1", "NaN", "inf", "1e300", "100001", "1,5"), "cm") is none
  expect parse_length("12", each("", "in")) is none
}

test "a layer is placed above the ground" {
  from_top = Ruler { direction: :top_down, snow_height: 100 }
  expect from_top.extent(30, 2.5)?.over(0) == Span { bottom: 67.5, top: 70 }
  expect from_top.extent(90, 10)?.over(0) == Span { bottom: 0, top: 10 }
  expect from_top.extent(90, 11)?.over(0) is none

  from_ground = Ruler { direction: :bottom_up, snow_height: 100 }
  expect from_ground.extent(70, 2.5)?.over(0) == Span { bottom: 67.5, top: 70 }
  expect from_ground.extent(101, 5) is none
}

expect "{Span { bottom: 0, top: 120.5 }}" == "0-120.5"
