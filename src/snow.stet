// Grain forms and hand hardness, as the International Classification for Seasonal Snow codes them.

// The classes of grain, by how they age. Crusts and graupel are subclasses in the standard, but
// they last while the rest of their classes change.
pub table Class | is_persistent: Bool {
  fresh         | false
  decomposing   | false
  rounds        | false
  facets        | true
  depth_hoar    | true
  surface_hoar  | true
  melt_forms    | false
  crust         | false
  ice           | false
  graupel       | false
  machine_made  | false
}

pub data Grain { code: Text, class: Class }

table class_of(code: Str) -> Class? {
  "PP" or "PPco" or "PPnd" or "PPpl" or "PPsd" => :fresh
  "PPir" or "PPhl" or "PPip" or "PPrm"         => :fresh
  "PPgp"                                       => :graupel
  "MM" or "MMrp" or "MMci"                     => :machine_made
  "DF" or "DFdc" or "DFbk"                     => :decomposing
  "RG" or "RGsr" or "RGlr" or "RGwp" or "RGxf" => :rounds
  "FC" or "FCso" or "FCsf" or "FCxr"           => :facets
  "DH" or "DHcp" or "DHpr" or "DHch" or "DHla" or "DHxr" => :depth_hoar
  "SH" or "SHsu" or "SHcv" or "SHxr"           => :surface_hoar
  "MF" or "MFcl" or "MFpc" or "MFsl"           => :melt_forms
  "MFcr"                                       => :crust
  "IF" or "IFil" or "IFic" or "IFbi" or "IFrc" or "IFsc" => :ice
  else                                         => none
}

pub fn Grain.parse(code: Str) -> Grain? { Grain { code, class: try class_of(code) } }

// The level is in sixths of a step on the hand scale, so that "4F+" and "4F-1F" are both whole.
pub data Hardness { code: Text, level: Int }

pub const levels_per_step = 6
const hand_scale = ["F", "4F", "1F", "P", "K", "I"]

fn step_level(step: Str) -> Int? { ((try hand_scale.find(step)) + 1) * levels_per_step }

fn level_of(code: Str) -> Int? {
  if code.strip_suffix("+") is some(step) { return (try step_level(step)) + levels_per_step / 3 }
  if code.strip_suffix("-") is some(step) { return (try step_level(step)) - levels_per_step / 3 }
  (softer, some(harder)) = code.cut('-') else return step_level(code)
  ((try step_level(softer)) + (try step_level(harder))) / 2
}

pub fn Hardness.parse(code: Str) -> Hardness? { Hardness { code, level: try level_of(code) } }

// The hardness of a layer that changes from its top to its bottom.
pub fn Hardness.graded(top: Hardness, bottom: Hardness) -> Hardness {
  Hardness { code: "{top.code}/{bottom.code}", level: (top.level + bottom.level) / 2 }
}
