// Proves that a whole pit is read the same from either end.
part of reading

// One reading is a depth, and the other is the height of the same place.
spec fn is_same_place(depth: Measure?, height: Measure?, snow_height: Measured) -> Bool {
  depth is some(down)
    and height is some(up)
    and heights.parse_length(down.number, down.unit) is some(below_surface)
    and heights.parse_length(up.number, up.unit) is some(above_ground)
    and below_surface + above_ground == snow_height
}

spec fn is_same_layer(down: LayerRecord, up: LayerRecord, snow_height: Measured) -> Bool {
  is_same_place(down.depth_top, up.depth_top, snow_height)
    and up == LayerRecord { ..down, depth_top: up.depth_top }
}

spec fn is_same_test(down: TestRecord, up: TestRecord, snow_height: Measured) -> Bool {
  (is_same_place(down.depth_top, up.depth_top, snow_height)
      or (down.depth_top is none and up.depth_top is none))
    and up == TestRecord { ..down, depth_top: up.depth_top }
}

// They may be listed in any order.
spec fn are_same_layers(down: [LayerRecord], up: [LayerRecord], snow_height: Measured) -> Bool {
  (every a in down {
    any b in up { is_same_layer(a, b, snow_height) }
  })
    and every b in up {
      any a in down { is_same_layer(a, b, snow_height) }
    }
}

spec fn are_same_tests(down: [TestRecord], up: [TestRecord], snow_height: Measured) -> Bool {
  down.size == up.size and every at, a in down { is_same_test(a, up[at], snow_height) }
}

proof fn layers_agree(down: LayerRecord, up: LayerRecord, snow_height: Measured) {
  require is_same_layer(down, up, snow_height)

  spec from_top = Ruler { direction: :top_down, snow_height }
  spec from_ground = Ruler { direction: :bottom_up, snow_height }
  claim if read_layer(down, from_top) returns a and read_layer(up, from_ground) returns b { a == b }
}

proof fn all_layers_agree(down: [LayerRecord], up: [LayerRecord], snow_height: Measured) {
  require are_same_layers(down, up, snow_height)

  spec from_top = Ruler { direction: :top_down, snow_height }
  spec from_ground = Ruler { direction: :bottom_up, snow_height }
  claim if read_layers(down, from_top) returns a and read_layers(up, from_ground) returns b {
    (every layer in a { b.has(layer) }) and every layer in b { a.has(layer) }
  }

  if read_layers(down, from_top) returns a and read_layers(up, from_ground) returns b {
    prove every i in 0..a.size {
      every j in 0..b.size {
        if is_same_layer(down[i], up[j], snow_height) { a[i] == b[j] }
      }
    } by {
      layers_agree(down[i], up[j], snow_height)
    }
  }
}

proof fn all_tests_agree(down: [TestRecord], up: [TestRecord], snow_height: Measured) {
  require are_same_tests(down, up, snow_height)

  spec from_top = Ruler { direction: :top_down, snow_height }
  spec from_ground = Ruler { direction: :bottom_up, snow_height }
  claim if read_tests(down, from_top) returns a and read_tests(up, from_ground) returns b { a == b }
}

// There's only one way to put some layers in order.
proof fn orders_agree(a: [Listed], b: [Listed]) {
  require is_in_order(a) and is_in_order(b)
  require every listed in a { b.has(listed) }
  require every listed in b { a.has(listed) }
  claim a == b
  decreases a.size

  if a.size > 0 { orders_agree(a[1..], b[1..]) }
}

proof fn stacks_agree(down: [Listed], up: [Listed]) {
  require every listed in down { up.has(listed) }
  require every listed in up { down.has(listed) }

  claim if stacked(by_top(down)) returns a and stacked(by_top(up)) returns b { a == b }

  if stacked(by_top(down)) returns _ and stacked(by_top(up)) returns _ {
    orders_agree(by_top(down), by_top(up))
  }
}

// The two profiles have the same site, time, snow height, layers and tests. The layers may be
// listed in any order.
pub proof fn either_end_gives_the_same_pit(down: Profile, up: Profile, snow_height: Measured) {
  require down.direction == "top down" and up.direction == "bottom up"
  require down.site == up.site and down.time == up.time and down.snow_height == up.snow_height
  require down.snow_height is some(written)
    and heights.parse_length(written.number, written.unit) == snow_height
  require are_same_layers(down.layers, up.layers, snow_height)
  require are_same_tests(down.tests, up.tests, snow_height)

  claim if pit_from(down) returns a and pit_from(up) returns b { a == b }

  if pit_from(down) returns a and pit_from(up) returns b {
    prove a.snow_height == b.snow_height
    all_tests_agree(down.tests, up.tests, snow_height)
    all_layers_agree(down.layers, up.layers, snow_height)
    prove a.tests == b.tests

    spec from_top = Ruler { direction: :top_down, snow_height }
    spec from_ground = Ruler { direction: :bottom_up, snow_height }
    stacks_agree(read_layers(down.layers, from_top), read_layers(up.layers, from_ground))
  }
}
