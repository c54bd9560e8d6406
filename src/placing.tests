import ./history
import ./sketches { site_of, span, weekly_pits }

// The hoar is track 2. The names settle the other matches.
fn hoar_overlooked() -> Site {
  site_of(weekly_pits([
    "10 RG P A, 10 RG 1F B, 2 SH F, 10 DF 4F C, 10 PP F D",
    "20 RG P A, 20 RG 1F B, 5 IF I, 15 DF 4F C, 20 PP F D",
  ]))
}

test "a projection on the wrong side moves to the nearest layer that a pit showed on that side" {
  site = hoar_overlooked()
  expect expected(site, 2, 1, span(0, each(0, 10, 20, 20.4))) == span(38, 40)
  expect expected(site, 2, 1, span(50, each(59.6, 60, 70, 80))) == span(43, 45)
}

test "a projection inside a neighbor, or beyond a layer that no pit showed it with, stays" {
  projected = span(19, each(20.5, 30, 42, 50, 59.4))
  expect expected(hoar_overlooked(), 2, 1, projected) == projected
}

test "an order that only a later pit shows holds in the history too" {
  site = site_of(weekly_pits([
    "30 RG P, 1 SH F A",
    "30 RG P, 10 MF 1F, 1 IF I B, 20 PP F",
    "30 RG P, 10 MF 1F, 1 IF I B, 1 SH F A, 20 DF 4F",
  ]))
  expect history.named_layers(site)[0].lines()[3].ends_with("expected near 41 cm")
}
