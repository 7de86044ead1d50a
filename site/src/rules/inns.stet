// The inns along the road, and the terms on which they order geese ahead.
import json { Json }
import random
import ./country { Place }
import ./measures { ounces_a_pound, pence_a_pound, pence_a_shilling }

// `premium` is the pence a pound that an inn adds to the year's price.
pub table Inn | sign: Str    | town: Place | least_pounds: Int | last_day: Int | premium: Int {
  anchor      | "Anchor"     | :saltby     | 9                 | 4             | 0
  swan        | "Swan"       | :otterford  | 10                | 12            | 0
  feathers    | "Feathers"   | :quilling   | 11                | 18            | 0
  wheatsheaf  | "Wheatsheaf" | :sheafley   | 9                 | 24            | 2
  george      | "George"     | :tollerton  | 11                | 26            | 0
  barley_mow  | "Barley Mow" | :maltham    | 12                | 33            | 0
}

pub type GeeseWanted = Int where 2 <= it <= 10

// In pence a pound, before the inn's premium.
pub type BasePrice = Int where 8 <= it <= 10

pub data Terms { key inn: Inn, geese: GeeseWanted, base_price: BasePrice }

pub Inn is Json
pub Terms is Json

pub fn Inn.least_ounces(self) -> Int { @least_pounds * ounces_a_pound }

// In farthings a pound, as every buyer's is.
pub fn Terms.rate(self) -> Int { (@base_price + @inn.premium) * 4 }

pub fn Terms.pledge(self) -> Size { @geese * pence_a_shilling }

// The birds and the thorns have lower streams of the year's luck, so the offers disturb neither.
const offers_stream = 2000

// The year's offers to a drover with this purse, in the order that the road reaches them.
pub fn offers_for(luck: Int, purse: Size) -> List<Terms> {
  claim result.size == 3
  claim every terms in result { terms.geese == min(10, max(2, purse / 240 * 2)) }
  claim every later in 0..result.size {
    every earlier in 0..later { result[earlier].inn != result[later].inn }
  }

  var rng = random.stream(luck, offers_stream), offers = List<Terms>()
  geese = (purse / pence_a_pound * 2).clamp(2, 10)
  for inn in rng.sample(Inn.all, 3) {
    offers.push(Terms { inn, geese, base_price: rng.between(8, 10) })
  }

  offers.sorted_by(terms => Int(terms.inn))
}
