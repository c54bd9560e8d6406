// Matches a new pit's layers to those already known at its site.
//
// The answer is the best chain of matches that climbs both lists. Each match earns points for how
// alike its layers look, and loses some if the snow between it and the match below has changed
// more than settling explains. So a shift of the whole pack, as from melting at its base, is paid
// for only once. Leaving a layer unmatched above the last match is free, which allows for new snow
// and surface melt.
//
// The caller may *pin* some pairs. No match crosses a pinned pair, and the chain has each one that
// can be matched at all. What such a match is worth is a separate question, which its Basis
// answers.
import ./heights { Cm, Span }
import ./likeness
import ./naming { is_same_name, shares_a_name }
import ./pits { Layer, Name, has_no_facets_or_hoar }

// How far a distance may change, in cm and as a share of itself, for `tolerance_cost` points.
// The cost grows with the square of the change.
const tolerance_cost = 25.0
const settling_share = 0.25
const swelling_share = 0.15
const layer_slack_cm = 5.0
const ground_slack_cm = 12.0

// A layer whose top is in place but whose bottom isn't was probably split or merged by its
// observer.
const redrawn_cost = 20.0

// A match also earns points for the snow that it accounts for. Otherwise two films of hoar could be
// matched at the price of the whole slab beneath them.
const points_per_cm = 0.5

// A slab joins the one below as it comes to look like it, so in outline slabs are matched by their
// tops. These costs are for each doubling or halving of the snow between a top and the match below.
const top_rising_cost = 150.0
const top_sinking_cost = 50.0

// In outline, for passing over a layer that has a firm match of its own. It would have to be new in
// old snow, or overlooked in every earlier pit. That's only likely right beside hoar, facets or a
// crust, so there it's free.
const passing_cost = 60.0

// By its grains, RG(SH) is more like hoar than like itself. So this is the cost to unlocated hoar,
// or a crust, of taking such a layer from a close neighbor that has since been seen with that
// second grain.
const taking_cost = 35.0
const close_neighbor: Cm = 10

// The forecaster's word, or a match that's already decided, outweighs any number of matches by
// looks.
const certain_points = 1e12

// A match with less evidence than this is shown as doubtful.
const firm_points = 60.0

// A layer to look for.
pub data Sought {
  layer: Layer,  // As it was last seen.
  seen_at: Moment,
  projected: Span,                // Where it was in the previous pit, or its projection there.
  name: Name?,                    // From whichever pit named it.
  needs_weak_grains: Bool,        // It was once facets or hoar, and has had some ever since.
  may_have_melted: Bool = false,  // The surface has been down to it since it was last seen.
}

pub fn Sought.new(layer: Layer, seen_at: Moment) -> Sought {
  needs_weak_grains = layer.is_persistent()
  Sought { layer, seen_at, projected: layer.span, name: layer.name, needs_weak_grains }
}

pub fn Sought.found_again(self, layer: Layer, seen_at: Moment) -> Sought {
  Sought {
    ..Sought(layer, seen_at),
    name: @name else layer.name,
    needs_weak_grains: layer.is_persistent() or (@needs_weak_grains and layer.has_weak_grains()),
  }
}

// A track's index, and the position of a layer in the new pit.
pub data Pair { sought: Size, found: Size }

pub data Match { pair: Pair, confidence: Confidence }
pub type Confidence = firm | doubtful

pub fn Pair.is_below(self, other: Pair) -> Bool { @sought < other.sought and @found < other.found }

pub spec fn are_ascending(pairs: [Pair]) -> Bool {
  every upper in 0..pairs.size {
    every lower in 0..upper { pairs[lower].is_below(pairs[upper]) }
  }
}

// A pit is aligned twice: first in outline (see outline.stet), and then as it was recorded. That
// only leaves the slabs to match. `decided` has the layers that were matched in outline, by their
// positions, and how firmly.
pub type View = outline | recorded(decided: Map<Size, Confidence>)

fn View.decided(self, found: Size) -> Confidence? {
  :recorded(decided) = self else return none
  decided.get(found)
}

// A possible match, with the spans that it would move a layer between.
data Candidate {
  pair: Pair,
  from: Span,
  to: Span,
  points: F64,
  is_by_top: Bool,
  is_pinned: Bool,
  familiar_below: Size? = none,  // The nearest layer under this one that it costs to pass over.
}

// The best chain that ends at some candidate.
data Chain { total: F64, previous: Size? }

fn change_cost(before: Cm, after: Cm, slack_cm: F64) -> F64 {
  share = if after < before { settling_share } else { swelling_share }
  tolerances = F64(after - before) / (slack_cm + share * F64(before.abs()))
  tolerance_cost * tolerances * tolerances
}

// An unlocated slab may have been projected under the match below it, with no snow between them.
fn top_cost(before: Cm, after: Cm) -> F64 {
  growth = likeness.doublings(max(before, 0), after)
  growth.abs() * (if growth > 0.0 { top_rising_cost } else { top_sinking_cost })
}

// The heights that a candidate's move is measured from, before and after. A layer that went missing
// inside a thicker one is measured from that one's bottom, since its top was other snow.
fn Candidate.base(self, below: Candidate?) -> (Cm, Cm) {
  lower = below else return (0, 0)
  was_inside = @from.bottom < lower.from.top
  if was_inside { (lower.from.bottom, lower.to.bottom) } else { (lower.from.top, lower.to.top) }
}

// A candidate's points, less the cost of its move from `below`, or from the ground if that's none.
fn Candidate.evidence(self, below: Candidate?) -> F64 {
  (old_base, new_base) = @base(below)
  if @is_by_top {
    return @points - top_cost(@from.top - old_base, @to.top - new_base)
  }

  slack_cm = if below is none { ground_slack_cm } else { layer_slack_cm }
  by_bottom = change_cost(@from.bottom - old_base, @to.bottom - new_base, slack_cm)
  by_top = change_cost(@from.top - old_base, @to.top - new_base, slack_cm)
  @points - min(by_bottom, by_top + redrawn_cost)
}

// How many layers on each side of a match can be passed over at no cost.
fn Candidate.free_neighbors(self) -> Int {
  if @is_by_top { 0 } else { 1 }
}

// What a candidate adds to a chain that ends at `below`.
fn Candidate.gain(self, below: Candidate?) -> F64 {
  lowest = below.map(lower => lower.pair.found + 1 + lower.free_neighbors()) else 0
  passes_over = @familiar_below is some(found) and found >= lowest
  if passes_over { @evidence(below) - passing_cost } else { @evidence(below) }
}

// What a possible match rests on.
type Basis =
  | name       // The two have the same name.
  | outline    // They're pinned, and the outline has matched the layer.
  | unchanged  // They're pinned only because the layer hasn't changed.
  | looks

// What one alignment has to go on.
data Search {
  known: [Sought],
  layers: [Layer],
  dug_at: Moment,
  view: read View,
  names_in_common: Set<Text>,
}

fn Search.basis(self, pair: Pair, is_pinned: Bool) -> Basis {
  if is_same_name(@known[pair.sought].name, @layers[pair.found].name) { return :name }
  if not is_pinned { return :looks }
  if @view.decided(pair.found) is none { :unchanged } else { :outline }
}

fn Search.is_by_top(self, pair: Pair) -> Bool {
  @view is :outline and likeness.are_slabs(@known[pair.sought].layer, @layers[pair.found])
}

fn Search.points_by_looks(self, pair: Pair) -> F64? {
  (target, layer) = (@known[pair.sought], @layers[pair.found])
  elapsed = @dug_at - target.seen_at
  bed = @layers.get(pair.found - 1)?.primary?.class
  if @is_by_top(pair) {
    return likeness.score_tops(target.layer, layer, elapsed, bed)
  }

  shared_snow = min(target.layer.span.thickness(), layer.span.thickness())
  (try likeness.score(target.layer, layer, elapsed, bed)) + points_per_cm * F64(shared_snow)
}

// Returns none if the two can't be the same layer.
fn Search.match_points(self, pair: Pair, basis: Basis) -> F64? {
  proved require (basis == :name) == shares_a_name(pair, @known, @layers)

  claim if basis == :name { result is not none }
  claim if result is not none { is_sound(pair, @known, @layers) }

  (target, layer) = (@known[pair.sought], @layers[pair.found])
  if basis != :name {
    if naming.keeps_apart(target.name, layer.name, @names_in_common) { return none }
    if target.needs_weak_grains and not layer.has_weak_grains() { return none }
  }

  match basis {
    :name => certain_points
    :outline => @pinned_points(pair).map(_ => certain_points)
    :unchanged => @pinned_points(pair)
    :looks => @points_by_looks(pair)
  }
}

// A pinned layer that looks the same keeps its row, even where its looks earn nothing.
fn Search.pinned_points(self, pair: Pair) -> F64? {
  if @points_by_looks(pair) is some(points) { return points }
  if likeness.look_the_same(@known[pair.sought].layer, @layers[pair.found]) { 0.0 } else { none }
}

fn takes_from_a_neighbor(target: Sought, layer: Layer, known: [Sought]) -> Bool {
  second = layer.secondary?.class else return false
  likeness.is_marker(second) and target.layer.primary?.class == second and known.any(other => {
    other.layer.secondary?.class == second
      and other.seen_at > target.seen_at
      and (other.projected.top - target.projected.top).abs() <= close_neighbor
  })
}

fn Search.candidate(self, pair: Pair, is_pinned: Bool) -> Candidate? {
  claim if is_pinned and shares_a_name(pair, @known, @layers) { result is not none }
  claim if result is some(candidate) {
    candidate.pair == pair and candidate.is_pinned == is_pinned and is_sound(pair, @known, @layers)
  }

  (target, layer) = (@known[pair.sought], @layers[pair.found])

  // After the outline, only slabs are left to search for.
  is_searched_for = @view is :outline or likeness.are_slabs(target.layer, layer)
  if not (is_searched_for or is_pinned) { return none }

  basis = @basis(pair, is_pinned)
  earned = try @match_points(pair, basis)

  // The outline has already weighed this cost.
  is_taking = basis != :outline and takes_from_a_neighbor(target, layer, @known)
  Candidate {
    pair,
    from: target.projected,
    to: layer.span,
    points: if is_taking { earned - taking_cost } else { earned },
    is_by_top: @is_by_top(pair),
    is_pinned,
  }
}

// A layer is familiar if it would be a firm match with no other to support it.
fn with_familiar_layers(candidates: [Candidate], layer_count: Size) -> List<Candidate> {
  claim result.size == candidates.size
  claim every at, marked in result {
    marked.pair == candidates[at].pair and marked.is_pinned == candidates[at].is_pinned
  }

  var is_familiar = List.filled(layer_count, false)
  for candidate in candidates {
    if candidate.evidence(none) >= firm_points { is_familiar[candidate.pair.found] = true }
  }

  candidates.map(candidate => {
    end = max(candidate.pair.found - candidate.free_neighbors(), 0)
    Candidate { ..candidate, familiar_below: is_familiar[..end].find_last_where(each => each) }
  })
}

// The candidates before a pinned one are all below it, and those after it are all above.
spec fn leave_room(candidates: [Candidate]) -> Bool {
  every upper in 0..candidates.size {
    every lower in 0..upper {
      if candidates[lower].is_pinned or candidates[upper].is_pinned {
        candidates[lower].pair.is_below(candidates[upper].pair)
      }
    }
  }
}

spec fn crosses_none(pair: Pair, pinned: [Pair]) -> Bool {
  every limit in pinned {
    limit == pair or limit.is_below(pair) or pair.is_below(limit)
  }
}

fn find_candidates(
  known: [Sought],
  layers: [Layer],
  dug_at: Moment,
  view: View,
  pinned: [Pair],
) -> List<Candidate> {
  proved require are_ascending(pinned)

  claim every candidate in result { is_sound(candidate.pair, known, layers) }
  claim leave_room(result)
  claim every pair in pinned {
    if shares_a_name(pair, known, layers) {
      any candidate in result { candidate.pair == pair and candidate.is_pinned }
    }
  }

  var candidates = List<Candidate>()
  search = Search { known, layers, dug_at, view, names_in_common: naming.in_common(known, layers) }
  for sought in 0..known.size {
    invariant leave_room(candidates)

    // No pair that's pinned by a name has been passed over.
    invariant every pair in pinned {
      if pair.sought < sought and shares_a_name(pair, known, layers) {
        any each in candidates { each.pair == pair and each.is_pinned }
      }
    }

    below = pinned.last_where(pair => pair.sought <= sought)
    above = pinned.first_where(pair => pair.sought >= sought)
    for found in 0..layers.size {
      // Without this invariant the search is slow.
      invariant every each in candidates { is_sound(each.pair, known, layers) }
      invariant every each in candidates {
        (each.pair.sought < sought or (each.pair.sought == sought and each.pair.found < found))
          and crosses_none(each.pair, pinned)
          and (not each.is_pinned or pinned.has(each.pair))
      }

      invariant every pair in pinned {
        if (pair.sought < sought or (pair.sought == sought and pair.found < found))
            and shares_a_name(pair, known, layers) {
          any each in candidates { each.pair == pair and each.is_pinned }
        }
      }

      pair = Pair { sought, found }
      if below is some(limit) and limit != pair and not limit.is_below(pair) { continue }
      if above is some(limit) and limit != pair and not pair.is_below(limit) { continue }

      if search.candidate(pair, is_pinned: below == pair) is some(candidate) {
        candidates.push(candidate)
      }
    }
  }

  if view is :outline { with_familiar_layers(candidates, layers.size) } else { candidates }
}

fn best_chains(candidates: [Candidate]) -> List<Chain> {
  proved require leave_room(candidates)

  claim result.size == candidates.size
  claim every at, chain in result {
    if chain.previous is some(below) {
      below < at and candidates[below].pair.is_below(candidates[at].pair)
    }
  }

  // No chain passes over a pinned candidate.
  claim every at, chain in result {
    every skipped in (chain.previous else -1) + 1..at { not candidates[skipped].is_pinned }
  }

  var chains = List<Chain>(), last_pinned: Size? = none
  for candidate in candidates {
    invariant if last_pinned is some(at) { at < chains.size and candidates[at].is_pinned }
    invariant every later in (last_pinned else -1) + 1..chains.size {
      not candidates[later].is_pinned
    }

    from_ground = if last_pinned is none { candidate.gain(none) } else { -F64.infinity() }
    var best = Chain { total: from_ground, previous: last_pinned }

    // The longest chains come last, and once one is found most of the others can't beat it.
    for at in reverse (last_pinned else 0)..chains.size {
      chain = chains[at]
      if chain.total + candidate.points <= best.total { continue }
      if not candidates[at].pair.is_below(candidate.pair) { continue }
      total = chain.total + candidate.gain(candidates[at])
      if total > best.total { best = Chain { total, previous: at } }
    }

    if candidate.is_pinned { last_pinned = chains.size }
    chains.push(best)
  }

  chains
}

// Where the best chain ends, if any is better than matching nothing. It has every pinned candidate.
fn best_end(candidates: [Candidate], chains: [Chain]) -> Size? {
  require chains.size == candidates.size

  claim if result is some(top) { top < candidates.size }
  claim every later in (result else -1) + 1..candidates.size { not candidates[later].is_pinned }

  last_pinned = candidates.find_last_where(candidate => candidate.is_pinned)
  start = last_pinned else 0
  top = start + (try chains[start..].find_max_by(chain => chain.total))
  if last_pinned is none and chains[top].total <= 0.0 { none } else { top }
}

fn confidence_in(target: Sought, layer: Layer, has_thin_evidence: Bool) -> Confidence {
  if is_same_name(target.name, layer.name) { return :firm }
  if has_thin_evidence or target.may_have_melted { :doubtful } else { :firm }
}

pub spec fn is_sound(pair: Pair, known: [Sought], layers: [Layer]) -> Bool {
  pair.sought < known.size
    and pair.found < layers.size
    and may_be_matched(known[pair.sought], layers[pair.found])
}

pub spec fn may_be_matched(target: Sought, layer: Layer) -> Bool {
  if target.name is some(known_as) and layer.name is some(called) {
    return known_as.key == called.key
  }

  not likeness.hides_weakness(target.layer, layer)
    and not (target.needs_weak_grains and has_no_facets_or_hoar(layer))
}

// The lists, and the matches, run from the ground up. No match crosses one of the `pinned` pairs.
pub fn align(
  known: [Sought],
  layers: [Layer],
  dug_at: Moment,
  view: View,
  pinned: [Pair],
) -> List<Match> {
  proved require are_ascending(pinned)

  claim every i in 1..result.size { result[i - 1].pair.is_below(result[i].pair) }

  claim every matched in result { is_sound(matched.pair, known, layers) }
  claim every pair in pinned {
    if shares_a_name(pair, known, layers) {
      any matched in result { matched.pair == pair }
    }
  }

  candidates = find_candidates(known, layers, dug_at, view, pinned)
  chains = best_chains(candidates)
  var matches = List<Match>(), next = best_end(candidates, chains)
  while next is some(at) {
    decreases (next else -1) + 1
    invariant if next is some(below) and matches.size > 0 {
      below < candidates.size and candidates[below].pair.is_below(matches[0].pair)
    }

    invariant every done in (next else -1) + 1..candidates.size {
      if candidates[done].is_pinned {
        any matched in matches { matched.pair == candidates[done].pair }
      }
    }

    next = chains[at].previous
    evidence = candidates[at].evidence(next.map(below => candidates[below]))
    pair = candidates[at].pair
    has_thin_evidence = evidence < firm_points or view.decided(pair.found) == :doubtful
    confidence = confidence_in(known[pair.sought], layers[pair.found], has_thin_evidence)
    matches.insert(0, Match { pair, confidence })
  }

  matches
}
