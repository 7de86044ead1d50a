// How the page speaks of days and ways.
import ./names { goose_name }
import ./rules/country { Way }
import ./rules/drove { Day, March }
import ./rules/inns { Inn, Terms }
import ./rules/measures { miles, price_a_pound, weight }

pub fn geese(count: Int) -> Text { count.with_noun("goose", "geese") }

pub fn listed(items: [Text]) -> Text {
  if items.size < 2 { return items.join("") }
  "{items[..items.size - 1].join(", ")} and {items[items.size - 1]}"
}

pub fn days(count: Int) -> Text { count.with_noun("day", "days") }

// The last of the 42 days is Michaelmas, 29 September.
pub fn date(day: Int) -> Text {
  if day <= 13 { "{day + 18} August" } else { "{day - 13} September" }
}

pub fn way_title(way: Way) -> Text { "{way.surface.title} to {way.to.title}" }

pub fn the_inn(inn: Inn) -> Text { "the {inn.sign}" }

// This is "the Anchor's bargain", or "the Swan's and the Feathers' bargains".
pub fn bargains_of(inns: [Inn]) -> Text {
  owners = inns.map(inn => the_inn(inn) + if inn.sign.ends_with("s") { "'" } else { "'s" })
  "{listed(owners)} {if inns.size == 1 { "bargain" } else { "bargains" }}"
}

pub fn inn_title(inn: Inn) -> Text { "The {inn.sign}, {inn.town.title}" }

pub fn wants(terms: Terms) -> Text {
  birds = "{geese(terms.geese)} of {weight(terms.inn.least_ounces())} or more"
  "{birds}, by day {terms.inn.last_day}, at {price_a_pound(terms.rate())}"
}

pub fn account_of(day: Day) -> Text {
  match day {
    :walked(march) => account_of_march(march)
    :grazed(farm, ounces) => "Grazed {farm.title}, and the flock put on {weight(ounces)}."
    :rested => "Rested, and let their feet mend."
  }
}

fn account_of_march(march: March) -> Text {
  var account = "Walked {miles(march.quarters)}"
  if march.did_arrive {
    account += " into {march.way.to.title}."
  } else if march.straggler is some(id) {
    account += ", at {goose_name(id)}'s pace."
  } else {
    account += ", with every bird riding."
  }

  if march.pricked is some(id) { account += " {goose_name(id)} trod on a thorn." }
  account
}

expect [1, 13, 14, 42].map(date) == ["19 August", "31 August", "1 September", "29 September"]
