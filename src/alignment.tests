import ./sketches { DrawnPit, site_of, sketch_of, stack, weekly_pits }

fn next_week() -> Moment { Moment.epoch() + 168h }

fn sought_in(sketch: Str) -> List<Sought> {
  stack(sketch).map(layer => Sought(layer, Moment.epoch()))
}

// The matches that two pits end up with, once they've been aligned in both views. After one pit, a
// track's index is its layer's position.
fn aligned(before: Str, after: Str) -> List<Match> {
  site_of(weekly_pits([before, after])).tracks.filter_map(track => {
    [:located(sought, _), :located(found, confidence)] = track.sightings else return none
    Match { pair: Pair { sought, found }, confidence }
  })
}

// Writes each match as its two positions, counted from the ground.
fn matched(before: Str, after: Str) -> Text {
  aligned(before, after).map(each => "{each.pair.sought}>{each.pair.found}").join(" ")
}

test "new snow is left unmatched, though it looks like the old surface" {
  expect matched("50 RG P, 1 SH F, 25 PP F", "48 RG P, 1 SH F, 15 DF 4F, 25 PP F") == "0>0 1>1 2>2"
}

test "a settled layer isn't taken for the one whose height it has sunk to" {
  before = "80 RG 1F, 1 SH F, 19 DF 4F, 1 SH F, 20 PP F"
  expect matched(before, "68 RG P, 1 SH F, 11 RG 1F, 1 SH F, 12 DF 4F") == "0>0 1>1 2>2 3>3 4>4"
  expect matched(before, "68 RG P, 12 RG 1F, 1 SH F, 12 DF 4F") == "0>0 2>1 3>2 4>3"
}

test "fresh hoar on new snow isn't taken for the hoar that was buried" {
  expect matched("100 RG P, 1 SH F", "95 RG P, 15 DF F, 1 SH F") == "0>0"
  expect matched("50 RG P, 57 PP F, 1 SH F", "48 RG P, 31 DF 4F, 32 PP F, 1 SH F") == "0>0 1>1"
}

test "melting takes layers from the top or the bottom, and wets the rest" {
  before = "20 DH F, 40 RG P, 2 IF I, 30 RG 1F, 20 DF 4F"
  expect matched(before, "20 DH F, 38 RG P, 2 IF I, 12 MF 4F") == "0>0 1>1 2>2 3>3"
  expect matched(before, "35 MF 1F, 2 IF I, 28 RG 1F, 15 RG 1F") == "1>0 2>1 3>2 4>3"
}

test "a slab that's recorded in two parts doesn't lose the layer above it" {
  expect matched("90 RG P, 1 SH F", "40 RG P, 46 RG P, 1 SH F") == "0>1 1>2"
  expect matched("40 RG P, 50 RG P, 1 SH F", "86 RG P, 1 SH F") == "1>0 2>1"
}

test "hoar isn't taken for newer hoar when the slab under it hardens into the one below" {
  (older, younger, newest) = (each(20, 40, 100), each(6, 15, 30), each(8, 15, 25))
  before = "20 FC 4F, {older} RG P, {younger} RG 1F, 1 SH F"
  after = "20 FC 4F, {older + younger - each(0, 3)} RG P, 1 SH 4F, {newest} RG 1F, 1 SH F"
  expect aligned(before, after).has(Match { pair: Pair { sought: 3, found: 2 }, confidence: :firm })
}

test "facets that are noticed late aren't taken for the slab above them" {
  expect matched("19 FC 4F, 55 RG P, 28 DF 4F", "17 FC 4F, 51 RG P, 3 FC F, 28 DF 4F")
    == "0>0 1>1 2>3"
}

test "ice that's noticed late isn't taken for the crust under it" {
  expect matched("54 RG P, 2 MFcr K, 42 DF 4F", "52 RG P, 2 MFcr K, 1 IF I, 38 RG 1F")
    == "0>0 1>1 2>3"
}

test "of two layers that have changed places, only one is matched" {
  expect matched("50 RG P, 1 SH F, 1 IF I", "50 RG P, 2 IF I, 1 SH F") == "0>0 1>2"
}

test "a name that's given twice makes a match, whatever the layers look like" {
  expect matched("50 RG P, 1 SH F A, 9 RG P", "20 RG P, 5 MF P a, 25 RG P, 1 SH F") == "0>0 1>1 2>2"
}

test "layers with different names aren't matched, but a name may be given late or just once" {
  expect matched("50 RG P, 1 SH F A", "50 RG P, 1 SH F B") == "0>0"
  expect matched("50 RG P, 1 SH F", "50 RG P, 1 SH F B") == "0>0 1>1"
  expect matched("50 RG P, 1 SH F A", "50 RG P, 1 SH F") == "0>0 1>1"
}

fn hoar_confidence(after: Str) -> Confidence { aligned("50 RG P, 1 SH F A", after)[1].confidence }

test "a poor likeness makes a match doubtful, unless it's named" {
  expect hoar_confidence("50 RG P, 1 FCxr 4F") == :firm
  expect hoar_confidence("50 RG P, 6 FC 1F") == :doubtful
  expect hoar_confidence("50 RG P, 6 FC 1F A") == :firm
}

test "a pit that hasn't changed matches itself" (layers: DrawnPit) {
  expected = List.filled_by(layers.size, at => "{at}>{at}").join(" ")
  expect matched(sketch_of(layers), sketch_of(layers)) == expected
}

fn best_total_above(candidates: [Candidate], below: Candidate?) -> F64 {
  var best = 0.0
  for next in candidates {
    if below?.pair is some(pair)
        and (next.pair.sought <= pair.sought or next.pair.found <= pair.found) {
      continue
    }

    best = max(best, next.gain(below) + best_total_above(candidates, next))
  }

  best
}

test "the search does as well as trying every chain" (before: DrawnPit, after: DrawnPit) {
  (known, layers) = (sought_in(sketch_of(before)), stack(sketch_of(after)))
  view = each(View.outline, :recorded(Map()))
  candidates = find_candidates(known, layers, next_week(), view, [])
  var total = 0.0, below: Candidate? = none
  for pair in align(known, layers, next_week(), view, []).map(each => each.pair) {
    chosen = candidates.first_where(
      each => each.pair.sought == pair.sought and each.pair.found == pair.found
    ) else panic("a match is one of the candidates")
    total += chosen.gain(below)
    below = chosen
  }

  expect (total - best_total_above(candidates, none)).abs() < 1e-9
}
