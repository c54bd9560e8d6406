import ./sketches { stack }

// Writes each pair as its two positions, counted from the ground.
fn kept(before: Str, after: Str) -> Text {
  unchanged(stack(before), stack(after)).map(pair => "{pair.before}>{pair.after}").join(" ")
}

test "a layer is only unchanged if it and its neighbors have the same looks and thickness" {
  pit = "40 RG P, 1 SH F, 20 DF 4F, 9 PP F"
  expect kept(pit, pit) == "0>0 1>1 2>2 3>3"
  expect kept(pit, pit + ", 5 PP F") == "0>0 1>1 2>2"
  expect kept(pit, pit.replace("9 PP F", each("8 PP F", "9 DF F", "9 PP/SH F", "9 PP 4F")))
    == "0>0 1>1"
}

test "an unchanged layer may have sunk a long way, but a later storm isn't taken for it" {
  top = "20 RG 1F, 1 SH F, 20 DF 4F"
  expect kept("40 RG P, {top}", "{each(10, 39, 45)} RG P, {top}") == "2>2 3>3"
  expect kept("40 RG P, {top}", "46 RG P, {top}") == ""
}

test "an unchanged layer that has moved is matched by its looks if another could be it" {
  (deep, ice) = ("8 RG P, 1 SH F, 7 RG P", "1 IF I, 1 IF I, 1 IF I, 1 IF I")
  expect kept("30 RG P, 1 SH F, {deep}, 5 DF F", "2 RG P, {deep}, 4 DF F") == ""
  expect kept("9 RG P, {ice}", "8.5 RG P, {ice}") == "4>4"
}
