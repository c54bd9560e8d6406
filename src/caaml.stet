// Picks the subset that README.md states out of a CAAML file. caaml.py answers the port with
// xml.etree.ElementTree. It hands over each value as it was written, to be checked in Stet.

pub data Measure { number: Text, unit: Text }

pub data LayerRecord {
  depth_top: Measure?,
  thickness: Measure?,
  primary_grain: Text?,
  secondary_grain: Text?,
  hardness: Text?,
  hardness_top: Text?,
  hardness_bottom: Text?,
  concern: Text?,
  comment: Text?,
}

pub data TestRecord {
  element: Text,
  has_no_failure: Bool,
  depth_top: Measure?,
  score: Text?,
  character: Text?,
  release: Text?,
  propagation: Text?,
  cut_length: Measure?,
  column_length: Measure?,
}

pub data Profile {
  site: Text?,
  time: Text?,
  direction: Text?,
  snow_height: Measure?,
  layers: List<LayerRecord>,
  tests: List<TestRecord>,
}

pub data BadProfile { reason: Text }

pub port Caaml {
  parse(document: [u8]) readonly -> Profile fails BadProfile
}
