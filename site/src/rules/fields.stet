// The harvested fields along the way. They're the one part of the country that outlasts a drove.
import json { Json }
import ./country { Way }

pub table Farm   | title: Str       | way: Way      | acres: Int {
  parsons_piece  | "Parson's Piece" | :parsons_path | 14
  barley_furlong | "Barley Furlong" | :barley_path  | 30
  mill_field     | "Mill Field"     | :mill_path    | 18
  eel_acres      | "Eel Acres"      | :eel_path     | 24
  widows_oats    | "Widow's Oats"   | :widows_path  | 28
  squires_wheat  | "Squire's Wheat" | :squires_path | 34
  malt_close     | "Malt Close"     | :malt_path    | 22
  abbey_glebe    | "Abbey Glebe"    | :abbey_path   | 16
}

pub fn farm_on(way: Way) -> Farm? { Farm.all.first_where(farm => farm.way == way) }

// Each way through the fields has one farm, and no other way has any.
claim every way: Way { (farm_on(way) is not none) == (way.surface == :stubble) }
claim every farm: Farm { farm_on(farm.way) == farm }

// How the land and its farmer remember you. `grain` is the ounces of goose that an acre can put
// on, and `fee` is the pence that a score of geese pay for a day.
pub table Heart | title: Str | grain: Int | fee: Int {
  bare          | "Bare"     | 35         | 20
  thin          | "Thin"     | 65         | 15
  fair          | "Fair"     | 100        | 10
  good          | "Good"     | 125        | 8
  rich          | "Rich"     | 150        | 6
}

// A better grade is both richer and cheaper.
claim every worse: Heart {
  every better: Heart {
    if Int(worse) < Int(better) { worse.grain < better.grain and worse.fee > better.fee }
  }
}

pub type Usage = untouched | light | hard | stripped

// A little grazing dungs the land, and a lot wears it out. Left alone, it drifts back to fair.
pub table next_heart(heart: Heart, usage: Usage) -> Heart {
  :bare          | :untouched or :light => :thin
  :thin          | :untouched or :light => :fair
  :fair or :good | :untouched           => :fair
  :rich          | :untouched or :hard  => :good
  :fair          | :light               => :good
  :good or :rich | :light               => :rich
  :good          | :hard                => :fair
  :fair          | :hard                => :thin
  :rich          | :stripped            => :fair
  :good          | :stripped            => :thin
  _              | _                    => :bare
}

claim every heart: Heart {
  (heart == :rich or next_heart(heart, :light).grain > heart.grain)
    and (heart == :bare or next_heart(heart, :hard).grain < heart.grain)
    and next_heart(heart, :stripped).grain <= next_heart(heart, :hard).grain
}

// What a goose finds in a day on fair land that nobody has gleaned.
const full_ration = 11

// `eaten` is in ounces, and counts only this year.
pub data Field { key farm: Farm, heart: Heart = :fair, eaten: Int = 0 }
  where 0 <= eaten <= farm.acres * heart.grain

pub fn Field.grain(self) -> Int { @farm.acres * @heart.grain }

pub fn Field.left(self) -> Int {
  claim result >= 0 and result + @eaten == @farm.acres * @heart.grain

  @grain() - @eaten
}

pub fn Field.fee(self, geese: Size) -> Int { (geese * @heart.fee).ceil_div(20) }

// The ounces that each bird can find today. The pickings get thinner as the grain goes.
pub fn Field.ration(self, geese: Size) -> Size {
  require geese > 0
  claim result * geese <= @left()
  claim (result > 0) == (@left() >= geese)

  fair_grain = @farm.acres * Heart.fair.grain
  min((full_ration * @left()).ceil_div(fair_grain), @left() / geese)
}

pub fn Field.usage(self) -> Usage {
  if @eaten == 0 { return :untouched }
  if @eaten * 2 <= @grain() { return :light }
  if @eaten * 4 <= @grain() * 3 { :hard } else { :stripped }
}

pub fn Field.next_year(self) -> Field {
  spec grade = Int(@heart)
  spec next = Int(result.heart)
  claim result.farm == @farm and result.eaten == 0

  // Left alone, a field moves a grade toward fair.
  claim if @eaten == 0 { next == grade + (Int(Heart.fair) - grade).clamp(-1, 1) }

  // Taking up to half gains a grade. Taking more loses one, and over three quarters loses two.
  claim if 0 < @eaten <= @left() { next == min(grade + 1, Int(Heart.rich)) }
  claim if @left() < @eaten <= 3 * @left() { next == max(grade - 1, Int(Heart.bare)) }
  claim if 3 * @left() < @eaten { next == max(grade - 2, Int(Heart.bare)) }

  Field { farm: @farm, heart: next_heart(@heart, @usage()) }
}

// A farm that's missing has never been grazed.
pub type Countryside { grazed: Map<Farm, Field> }
  claim every farm, field in @grazed { field.farm == farm }

pub Farm is Json
pub Heart is Json
pub Field is Json
pub Countryside is Json

pub fn Countryside.new() -> Countryside { Countryside { grazed: Map() } }

pub fn Countryside.field(self, farm: Farm) -> Field { @grazed.get(farm) else Field { farm } }

pub fn Countryside.fields(self) -> List<Field> { Farm.all.map(farm => @field(farm)) }

pub fn Countryside.glean(edit self, farm: Farm, ounces: Int) {
  claim every other: Farm {
    (was, now) = (old @field(other), @field(other))
    now.heart == was.heart and was.left() - now.left() == if other == farm { ounces } else { 0 }
  }

  field = @field(farm)
  @grazed[farm] = Field { ..field, eaten: field.eaten + ounces }
}

pub fn Countryside.next_year(self) -> Countryside {
  claim every farm: Farm { result.field(farm) == @field(farm).next_year() }

  var grazed = @grazed
  for _, edit field in grazed { field = field.next_year() }

  Countryside { grazed }
}
