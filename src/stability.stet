// Stability tests, in the shorthand that forecasters write in their field books.
import ./caaml { BadProfile, TestRecord }
import ./fields
import ./heights { Length, Ruler, Span }

// `failed_at` is a height above the ground, or none if the column held.
pub data TestResult { notation: Text, failed_at: Length? }

// The prefix of a test's score, and what's printed when nothing fails.
table shorthand(element: Str) -> (Str, Str)? {
  "ComprTest"       => ("CT", "CTN")
  "ExtColumnTest"   => ("ECT", "ECTX")
  "RBlockTest"      => ("RB", "RB7")
  "ShovelShearTest" => ("ST", "STN")
  "DeepTapTest"     => ("DT", "DTN")
  "PropSawTest"     => ("PST", "PST no failure")
  else              => none
}

fn details_of(record: TestRecord) -> List<Text> {
  [record.propagation, record.release, record.character].filter_map(detail => detail)
}

fn failure_notation(record: TestRecord, prefix: Str) -> Text {
  score = record.score else ""
  var words: List<Text> = ["{prefix}{score.trim_prefix(prefix)}"]
  if record.cut_length is not none {
    cut = heights.rounded(fields.length("cutLength", record.cut_length))
    column = heights.rounded(fields.length("columnLength", record.column_length))
    words.push("{heights.show(cut)}/{heights.show(column)}")
  }

  (words + details_of(record)).join(" ")
}

// What a record's score says. A saw test has no score for holding, so a remark in its place can
// only agree with a `noFailure`.
type Score = missing | held | remark | failed

table score_meaning(element: Str, score: Str) -> Score {
  "ComprTest"       | "CTN" or "N"     => :held
  "ExtColumnTest"   | "ECTX" or "X"    => :held
  "RBlockTest"      | "RB7" or "7"     => :held
  "ShovelShearTest" | "STN" or "N"     => :held
  "DeepTapTest"     | "DTN" or "N"     => :held
  "PropSawTest"     | "PST no failure" => :remark
  _                 | _                => :failed
}

// What a record has besides its score. A fracture is a character, a release or a propagation.
type Results = nothing | cut_alone | fracture

fn results_of(record: TestRecord) -> Results {
  if not details_of(record).is_empty() { return :fracture }
  if record.cut_length is none { :nothing } else { :cut_alone }
}

type Outcome = held | failed | contradictory

fn outcome_of(record: TestRecord) -> Outcome {
  score = record.score.map(written => score_meaning(record.element, written)) else :missing
  results = results_of(record)

  // With such a score, a depth only says which layer was tried.
  if score == :held and results == :nothing { return :held }
  if not record.has_no_failure or score == :failed or results == :fracture { return :failed }

  // It has `noFailure`, and only a depth can still go against that.
  if record.depth_top is none { return :held }
  if score == :missing and results == :nothing { :contradictory } else { :failed }
}

// The claims' own account of a record, which shares nothing with `outcome_of`.
spec fn has_a_score_for_holding(record: TestRecord) -> Bool {
  record.score is some(score) and match record.element {
    "ComprTest" => score == "CTN" or score == "N"
    "ExtColumnTest" => score == "ECTX" or score == "X"
    "RBlockTest" => score == "RB7" or score == "7"
    "ShovelShearTest" => score == "STN" or score == "N"
    "DeepTapTest" => score == "DTN" or score == "N"
    else => false
  }
}

// The record has a depth, or a result that only a failure has.
spec fn tells_of_a_failure(record: TestRecord) -> Bool {
  is_a_remark = record.element == "PropSawTest" and record.score == "PST no failure"
  record.depth_top is not none
    or record.character is not none
    or record.release is not none
    or record.propagation is not none
    or (record.score is not none and not has_a_score_for_holding(record) and not is_a_remark)
}

spec fn has_no_other_result(record: TestRecord) -> Bool {
  record.character is none
    and record.release is none
    and record.propagation is none
    and record.cut_length is none
}

spec fn plainly_held(record: TestRecord) -> Bool {
  has_a_score_for_holding(record) and has_no_other_result(record)
}

// A test with no shorthand goes by its element's name, so that its failure isn't lost.
pub fn TestResult.read(record: TestRecord, ruler: Ruler) -> TestResult {
  // With no height, it touches no layer. So it can't make one weak, or replace its last failure.
  claim if plainly_held(record) { succeeds and result.failed_at is none }

  // Any other is only said to have held if the record says so, and nothing in it says otherwise.
  claim if succeeds and not plainly_held(record) {
    (result.failed_at is none) == (record.has_no_failure and not tells_of_a_failure(record))
  }

  // Nor is one that's marked as having held taken for a failure, with no result to show for it.
  claim if succeeds and record.has_no_failure and result.failed_at is not none {
    record.score is not none or not has_no_other_result(record)
  }

  claim if succeeds and not plainly_held(record) and record.depth_top is some(written) {
    heights.parse_length(written.number, written.unit) is some(reading)
      and result.failed_at == ruler.height(reading)
  }

  unknown_held = "{record.element} no failure"
  (prefix, held) = shorthand(record.element) else (record.element[..], unknown_held[..])
  match outcome_of(record) {
    :held => TestResult { notation: held, failed_at: none }
    :contradictory => fail BadProfile { reason: "it has both noFailure and a failure's depth" }
    :failed => {
      height = ruler.height(fields.length("depthTop", record.depth_top))
        else fail BadProfile { reason: "it isn't between the ground and the surface" }
      TestResult { notation: failure_notation(record, prefix), failed_at: height }
    }
  }
}

// CAAML places a failure by the top of the layer that failed. But observers also note a thin
// layer's failure at its base, so a failure on a boundary concerns the layers on both sides.
pub type Contact = within_layer | at_base

// A layer's top counts as part of it, and its base doesn't, unless it has no thickness.
pub spec fn failed_in(tested: TestResult, span: Span) -> Bool {
  tested.failed_at is some(height) and (span.bottom < height < span.top or height == span.top)
}

pub spec fn failed_at_base(tested: TestResult, span: Span) -> Bool {
  tested.failed_at == span.bottom and span.bottom < span.top
}

pub fn TestResult.contact(self, span: Span) -> Contact? {
  claim (result is not none) == (@failed_at is some(height) and span.bottom <= height <= span.top)
  claim (result == :within_layer) == failed_in(self, span)
  claim (result == :at_base) == failed_at_base(self, span)

  height = try @failed_at
  if height < span.bottom or height > span.top { return none }
  if height == span.bottom and height < span.top { :at_base } else { :within_layer }
}
