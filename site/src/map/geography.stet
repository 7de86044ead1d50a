// Where places and ways lie on the map, which is 820 by 450.
import ../rules/country { Place, Way }
import ../rules/inns { Inn }
import ../rules/trail { Trail }

pub data Point { x: Int, y: Int }

table coordinates(place: Place) -> (Int, Int) {
  :sedge_end    => (48, 240)
  :thorney      => (158, 128)
  :saltby       => (176, 318)
  :barley_cross => (288, 72)
  :otterford    => (296, 208)
  :eelpool      => (298, 396)
  :high_wold    => (438, 98)
  :crowhurst    => (432, 258)
  :quilling     => (440, 378)
  :sheafley     => (556, 62)
  :tollerton    => (552, 214)
  :nether_haze  => (584, 368)
  :windle       => (682, 128)
  :maltham      => (668, 310)
  :aldminster   => (768, 226)
}

pub fn point_of(place: Place) -> Point {
  (x, y) = coordinates(place)
  Point { x, y }
}

// How far an inn's sign hangs from its town, to be clear of the names and of the flock's pin.
pub table sign_offset(inn: Inn) -> (Int, Int) {
  :anchor     => (-36, 4)
  :swan       => (25, -38)
  :feathers   => (-30, -20)
  :wheatsheaf => (-30, -18)
  :george     => (27, -36)
  :barley_mow => (-46, 3)
}

// How far a way bows to the right of a straight line, in hundredths of its length.
table bow(way: Way) -> Int {
  :barley_path or :squires_path or :north_road => -42
  :wold_lane or :windle_lane or :minster_lane  => 38
  :widows_path or :beggars_lane                => 48
  :slough_lane                                 => -36
  :long_drift or :parsons_path or :thorn_lane or :mill_path or :ridge_road => -10
  else                                         => 8
}

// A way is a quadratic curve, which bends toward this point.
fn control_point(way: Way) -> Point {
  (from, to) = (point_of(way.from), point_of(way.to))
  Point {
    x: (from.x + to.x) / 2 - (to.y - from.y) * bow(way) / 100,
    y: (from.y + to.y) / 2 + (to.x - from.x) * bow(way) / 100,
  }
}

fn between(from: Point, to: Point, part: Int, whole: Int) -> Point {
  Point { x: from.x + (to.x - from.x) * part / whole, y: from.y + (to.y - from.y) * part / whole }
}

pub fn point_along(way: Way, quarters: Int) -> Point {
  first = between(point_of(way.from), control_point(way), quarters, way.length())
  second = between(control_point(way), point_of(way.to), quarters, way.length())
  between(first, second, quarters, way.length())
}

pub fn midpoint(way: Way) -> Point { point_along(way, way.length() / 2) }

// The SVG path of the first `quarters` of a way.
pub fn path_along(way: Way, quarters: Int) -> Text {
  from = point_of(way.from)
  control = between(from, control_point(way), quarters, way.length())
  to = point_along(way, quarters)
  "M{from.x} {from.y}Q{control.x} {control.y} {to.x} {to.y}"
}

pub fn path_of(trail: Trail) -> Text {
  trail.ways.map(way => path_along(way, walked_of(way, trail))).join("")
}

pub fn end_of(trail: Trail) -> Point {
  way = trail.way() else return point_of(trail.next_stop())
  point_along(way, walked_of(way, trail))
}

fn walked_of(way: Way, trail: Trail) -> Int {
  if trail.way() == way { way.length() - trail.to_go } else { way.length() }
}
