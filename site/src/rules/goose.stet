// One goose, and what walking, riding, resting and eating do to it.
import json { Json }
import random
import ./country { home }
import ./weather { Going }

// `price` is in pence. A bird is bought at about `lean` ounces, and stops gaining at `prime`.
pub table Breed | title: Str    | price: Int | lean: Int | prime: Int | tenderness: Int {
  grey          | "Fen Grey"    | 24         | 128       | 192        | 80
  saddleback    | "Saddleback"  | 33         | 160       | 256        | 100
  white         | "Great White" | 45         | 200       | 336        | 125
}

// A goose can waste away no further than five pounds.
pub const skin_and_bone = 80

// Even a lame goose hobbles a mile in a day.
pub const hobbling_pace = 4

pub type Percent = Int where 0 <= it <= 100
pub type Ounces = Int where skin_and_bone <= it <= 400

// How quickly its feet get sore, where 100 is usual.
pub type Tenderness = Int where 1 <= it <= 400

pub data Goose {
  breed: Breed,
  ounces: Ounces,
  tenderness: Tenderness = 100,
  soreness: Percent = 0,
  tar: Percent = 0,
}

pub Breed is Json
pub Goose is Json

// The bird at this position in a breed's pen. About one in seven has bad feet, which nobody can
// tell until it has walked on them.
pub fn hatch(breed: Breed, seed: Int, position: Size) -> Goose {
  // There's no fortune to be made by buying birds and selling them without leaving home.
  claim result.worth(home.buyer.rate()) < breed.price
  claim result.breed == breed and result.tar == 0

  var rng = random.stream(seed, position * Breed.all.size + Int(breed))
  bad_feet = if rng.below(7) == 0 { 110 } else { 0 }
  Goose {
    breed,
    ounces: breed.lean + rng.between(-8, 8),
    tenderness: breed.tenderness + rng.between(-20, 20) + bad_feet,
  }
}

// The quarter miles that it can walk in a day. The lamest bird keeps a quarter of its pace.
pub fn Goose.pace(self, going: Going) -> Int {
  claim hobbling_pace <= result <= going.pace
  claim if @soreness == 0 { result == going.pace }
  claim if @soreness == 100 { result == max(hobbling_pace, going.pace.ceil_div(4)) }

  max(hobbling_pace, going.pace - going.pace * @soreness * 3 / 400)
}

pub proof fn sorer_is_never_faster(sore: Goose, sound: Goose, going: Going) {
  claim if sore.soreness >= sound.soreness { sore.pace(going) <= sound.pace(going) }
}

// `wasting` is for ten miles, or forty quarters, and part of an ounce counts as a whole one.
pub spec fn Goose.ounces_after(self, quarters: Int, going: Going) -> Int {
  max(skin_and_bone, @ounces - (going.wasting * quarters).ceil_div(40))
}

// A rider loses half of what the miles cost a walker, rounded up.
pub spec fn Goose.ounces_after_riding(self, quarters: Int, going: Going) -> Int {
  on_foot = (going.wasting * quarters).ceil_div(40)
  max(skin_and_bone, @ounces - (on_foot + 1) / 2)
}

pub fn Goose.walk(edit self, quarters: Int, going: Going) {
  require 0 < quarters <= going.pace
  claim @ounces == (old self).ounces_after(quarters, going)

  // Every walk costs weight, for as long as there's any to lose.
  claim @ounces < old @ounces or @ounces == old @ounces == skin_and_bone

  exposure = if @tar > 0 { 40 } else { 100 }
  bruising = going.bruising * @tenderness * exposure / 10_000
  @ounces = max(skin_and_bone, @ounces - wear(going.wasting, quarters))
  @soreness = min(100, @soreness + wear(bruising, quarters))
  @tar = max(0, @tar - wear(going.scuffing, quarters))
}

pub fn Goose.ride(edit self, quarters: Int, going: Going) {
  require 0 < quarters <= going.pace
  claim @ounces == (old self).ounces_after_riding(quarters, going)

  // No ride is free, and none costs more than walking would.
  claim @ounces < old @ounces or @ounces == old @ounces == skin_and_bone
  claim @ounces >= (old self).ounces_after(quarters, going)

  @ounces = max(skin_and_bone, @ounces - wear(going.wasting, quarters).ceil_div(2))
}

fn wear(in_ten_miles: Int, quarters: Int) -> Int { (in_ten_miles * quarters).ceil_div(40) }

pub fn Goose.mend(edit self, relief: Percent) { @soreness = max(0, @soreness - relief) }

pub fn Goose.tread_on_thorn(edit self) { @soreness = min(100, @soreness + 55) }

// The ounces that it would gain from a ration of this many.
pub fn Goose.appetite(self, ration: Size) -> Size { min(ration, max(0, @breed.prime - @ounces)) }

pub table Feet | title: Str {
  sound        | "Sound"
  tender       | "Tender"
  sore         | "Sore"
  lame         | "Lame"
}

pub fn Goose.feet(self) -> Feet {
  match @soreness {
    0..=19 => :sound
    20..=39 => :tender
    40..=69 => :sore
    else => :lame
  }
}

// What a buyer pays, at `rate` farthings a pound. Odd farthings go to the buyer.
pub fn Goose.worth(self, rate: Int) -> Int {
  require 0 <= rate <= 100

  // There are sixteen ounces to the pound, and four farthings to the penny.
  claim result * 16 * 4 <= @ounces * rate < (result + 1) * 16 * 4

  @ounces * rate / 64
}
