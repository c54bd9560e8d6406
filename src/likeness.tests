import ./sketches { layer }

fn points(before: Str, after: Str) -> F64 {
  score(layer(before), layer(after), 24h) else panic("these layers should be comparable")
}

test "snow is expected to age, thin and harden" {
  expect points("20 RG 1F", "20 RG 1F") == 100.0
  expect points("20 DF 1F", "20 RG 1F") > points("20 RG 1F", "20 DF 1F")
  expect points("20 RG 1F", "10 RG 1F") > points("10 RG 1F", "20 RG 1F")
  expect points("20 RG 1F", "20 RG P") > points("20 RG P", "20 RG 1F")
  expect points("20 RG P", "20 MF 1F") == points("20 RG 1F", "20 MF P")
}

test "snow doesn't grow young, and a film doesn't become a slab" {
  expect score(layer("20 RG 1F"), layer(each("20 PP 1F", "20 SH 1F")), 24h) is none
  expect score(layer("1 FC F"), layer("50 FC F"), 24h) is none
}

test "facets and hoar only match a layer that still has some" {
  weak = layer(each("1 SH F", "1 FC F", "1 DH F", "1 DF/SH F"))
  expect score(weak, layer(each("1 RG F", "1 MF F", "1 MFcr F", "1 ? F")), 24h) is none
  expect score(weak, layer("1 FCxr 4F"), 24h) is not none
}

test "a second grain or a missing one is weaker evidence" {
  expect points("1 SH F", "1 RG/SH F") < points("1 SH F", "1 SH F")
  expect points("20 RG P", "20 ? ?") < points("20 RG P", "20 RG P")
}

test "new snow a week later is likelier to have decomposed than to be new still" {
  (storm, aged) = (layer("20 PP F"), layer("12 DF 4F"))
  expect score(storm, storm, 0s) == 100.0 and score(storm, storm, each(168h, 999h)) == 30.0
  expect score(storm, aged, 168h) is some(earned) and earned > 80.0
}
