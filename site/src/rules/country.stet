// The country between the fens and the fair: its places, and the ways that join them.
import json { Json }
import ./inns { Terms }
import ./measures { quarters_a_mile }

// Whoever buys geese at a spot. An inn buys only what it has bargained for.
pub type Buyer = cottager | higgler | poulterer | fair | inn(Terms)

pub fn Buyer.title(self) -> Text {
  match self {
    :cottager => "A cottager"
    :higgler => "The village higgler"
    :poulterer => "The town poulterer"
    :fair => "The Goose Fair"
    :inn(terms) => "The {terms.inn.sign}"
  }
}

// The farthings that it gives for a pound.
pub fn Buyer.rate(self) -> Int {
  match self {
    :cottager => 7
    :higgler => 9
    :poulterer => 13
    :fair => 24
    :inn(terms) => terms.rate()
  }
}

pub table Place | title: Str     | buyer: Buyer | has_tar: Bool {
  sedge_end     | "Sedge End"    | :higgler     | true
  thorney       | "Thorney"      | :higgler     | false
  saltby        | "Saltby"       | :poulterer   | true
  barley_cross  | "Barley Cross" | :higgler     | false
  otterford     | "Otterford"    | :poulterer   | true
  eelpool       | "Eelpool"      | :higgler     | false
  high_wold     | "High Wold"    | :higgler     | false
  crowhurst     | "Crowhurst"    | :higgler     | false
  quilling      | "Quilling"     | :poulterer   | true
  sheafley      | "Sheafley"     | :poulterer   | true
  tollerton     | "Tollerton"    | :poulterer   | true
  nether_haze   | "Nether Haze"  | :higgler     | false
  windle        | "Windle"       | :higgler     | false
  maltham       | "Maltham"      | :poulterer   | true
  aldminster    | "Aldminster"   | :fair        | false
}

pub const home = Place.sedge_end
pub const fair_town = Place.aldminster

pub table Surface | title: Str {
  turnpike        | "Turnpike"
  lane            | "Lane"
  stubble         | "Fields"
}

// A way is only ever walked toward the fair.
pub table Way    | from: Place   | to: Place     | surface: Surface | miles: Int {
  parsons_path   | :sedge_end    | :thorney      | :stubble         | 15
  long_drift     | :sedge_end    | :otterford    | :lane            | 33
  fen_causeway   | :sedge_end    | :saltby       | :turnpike        | 19
  thorn_lane     | :thorney      | :barley_cross | :lane            | 18
  otterford_road | :thorney      | :otterford    | :turnpike        | 20
  withy_lane     | :saltby       | :otterford    | :lane            | 16
  salt_road      | :saltby       | :crowhurst    | :turnpike        | 34
  eel_path       | :saltby       | :eelpool      | :stubble         | 16
  wold_lane      | :barley_cross | :high_wold    | :lane            | 17
  barley_path    | :barley_cross | :high_wold    | :stubble         | 16
  wold_road      | :otterford    | :high_wold    | :turnpike        | 22
  mill_path      | :otterford    | :crowhurst    | :stubble         | 15
  crow_lane      | :eelpool      | :crowhurst    | :lane            | 22
  quilling_road  | :eelpool      | :quilling     | :turnpike        | 18
  ridge_road     | :high_wold    | :sheafley     | :turnpike        | 16
  hollow_lane    | :high_wold    | :tollerton    | :lane            | 19
  tollerton_road | :crowhurst    | :tollerton    | :turnpike        | 16
  haze_lane      | :crowhurst    | :nether_haze  | :lane            | 21
  widows_path    | :quilling     | :nether_haze  | :stubble         | 16
  slough_lane    | :quilling     | :nether_haze  | :lane            | 17
  windle_lane    | :sheafley     | :windle       | :lane            | 16
  squires_path   | :sheafley     | :windle       | :stubble         | 15
  gallows_lane   | :tollerton    | :windle       | :lane            | 17
  kings_road     | :tollerton    | :aldminster   | :turnpike        | 29
  malt_path      | :tollerton    | :maltham      | :stubble         | 18
  maltham_road   | :nether_haze  | :maltham      | :turnpike        | 15
  beggars_lane   | :nether_haze  | :aldminster   | :lane            | 30
  minster_lane   | :windle       | :aldminster   | :lane            | 16
  north_road     | :windle       | :aldminster   | :turnpike        | 15
  abbey_path     | :maltham      | :aldminster   | :stubble         | 15
}

pub Buyer is Json
pub Place is Json
pub Way is Json

// No way leads back, and a drover with an empty purse is never trapped behind toll gates.
claim every way: Way { Int(way.from) < Int(way.to) }

claim every place: Place {
  place == fair_town or any way: Way { way.from == place and way.surface != :turnpike }
}

// Selling along the way is always selling cheaply, unless it's to an inn, which outbids the fair.
claim every buyer: Buyer {
  if buyer is :inn(_) {
    buyer.rate() > Buyer.fair.rate()
  } else {
    buyer == :fair or buyer.rate() < Buyer.fair.rate()
  }
}

// A place leads to itself, and to just those that its ways lead to.
claim every start: Place {
  every goal: Place {
    start.leads_to(goal)
      == (start == goal or any way: Way { way.from == start and way.to.leads_to(goal) })
  }
}

pub const toll_a_score = 12

// In quarter miles.
pub fn Way.length(self) -> Int { @miles * quarters_a_mile }

// The gatekeeper counts every head, in the cart or out of it, and rounds up to the penny.
pub fn Way.toll(self, geese: Size) -> Int {
  if @surface == :turnpike { (geese * toll_a_score).ceil_div(20) } else { 0 }
}

pub fn Place.ways_out(self) -> List<Way> { Way.all.filter(way => way.from == self) }

// The length of the shortest route from here to there, if there's any.
pub fn Place.distance_to(self, goal: Place) -> Int? { distances[Int(self)][Int(goal)] }

pub fn Place.distance_to_fair(self) -> Int {
  @distance_to(fair_town) else panic("every place leads to the fair")
}

pub fn Place.leads_to(self, goal: Place) -> Bool { @distance_to(goal) is not none }

const distances: List<List<Int?>> =
  Place.all.map(start => Place.all.map(goal => shortest_route(start, goal)))

fn shortest_route(start: Place, goal: Place) -> Int? {
  if start == goal { return 0 }
  start.ways_out()
    .filter_map(way => shortest_route(way.to, goal).map(rest => way.length() + rest))
    .min()
}
