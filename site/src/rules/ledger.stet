// The drover's account book. The purse is kept inside it, so money can't move without an entry.
import json { Json }
import ./country { Buyer, Way }
import ./fields { Farm }
import ./goose { Breed }
import ./inns { Inn }

pub type Expense = cart_hire | shoeing(geese: Int) | toll(Way) | grazing(Farm) | pledge(Inn)

// `bird` is the goose's position in the flock.
pub data Sale { bird: Int, ounces: Int, buyer: Buyer }

pub type Item =
  | purchase(breed: Breed, count: Int)
  | expense(Expense)
  | sale(Sale)
  | pledge_returned(Inn)

// `pence` is negative for money that's paid out.
pub data Entry { day: Int, item: Item, pence: Int }

pub data CantAfford { price: Int }

pub type Ledger {
  pub readonly opening: Int,
  pub readonly entries: List<Entry>,
  pub readonly purse: Int,
}
  // The ledger balances to the penny, and the drover is never in debt.
  claim @purse == @opening + @entries.sum(entry => entry.pence)
  claim @purse >= 0

pub Expense is Json
pub Sale is Json
pub Item is Json
pub Entry is Json
pub Ledger is Json

pub fn Ledger.new(opening: Size) -> Ledger { Ledger { opening, entries: [], purse: opening } }

pub fn Ledger.record(edit self, entry: Entry) {
  claim fails == (old @purse + entry.pence < 0)
  claim if fails { identical(self, old self) } else { @entries == old @entries + [entry] }
  claim @opening == old @opening

  if @purse + entry.pence < 0 { fail CantAfford { price: -entry.pence } }
  @entries.push(entry)
  @purse += entry.pence
}

// This is the earlier ledger, with nothing added but entries for this day.
pub spec fn Ledger.continues(self, earlier: Ledger, day: Int) -> Bool {
  @opening == earlier.opening
    and @entries.size >= earlier.entries.size
    and every index, entry in @entries {
      if index < earlier.entries.size { entry == earlier.entries[index] } else { entry.day == day }
    }
}

// The entries in which a pledge is paid or returned.
pub spec fn Ledger.pledges(self) -> [Entry] {
  @entries.filter(entry => entry.item is :expense(:pledge(_)) | :pledge_returned(_))
}

pub fn Entry.geese_bought(self) -> Int {
  if @item is :purchase(_, count) { count } else { 0 }
}

pub spec fn Entry.is_sale_of(self, bird: Int) -> Bool { @item is :sale(sale) and sale.bird == bird }

// The headings under which the year's accounts are summed.
pub table Heading  | title: Str {
  geese            | "Geese bought"
  cart             | "Cart hire"
  shoeing          | "Shoeing"
  tolls            | "Tolls"
  grazing          | "Grazing"
  pledges_paid     | "Pledges paid"
  pledges_returned | "Pledges returned"
  inns             | "Sold to inns"
  wayside          | "Sold along the way"
  fair             | "Sold at the fair"
}

pub fn Entry.heading(self) -> Heading {
  match @item {
    :purchase(_, _) => :geese
    :expense(:cart_hire) => :cart
    :expense(:shoeing(_)) => :shoeing
    :expense(:toll(_)) => :tolls
    :expense(:grazing(_)) => :grazing
    :expense(:pledge(_)) => :pledges_paid
    :pledge_returned(_) => :pledges_returned
    :sale(sale) if sale.buyer is :inn(_) => :inns
    :sale(sale) => if sale.buyer == :fair { :fair } else { :wayside }
  }
}

pub fn Ledger.total(self, heading: Heading) -> Int {
  @entries.sum(entry => if entry.heading() == heading { entry.pence } else { 0 })
}

pub fn Ledger.sales_to(self, buyer: Buyer) -> List<Sale> {
  @entries.filter_map(entry => if entry.item is :sale(sale) and sale.buyer == buyer {
    some(sale)
  } else {
    none
  })
}
