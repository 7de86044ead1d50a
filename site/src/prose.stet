// How the page speaks of days and ways.
import ./names { goose_name }
import ./rules/bargain { Bargain }
import ./rules/country { Way }
import ./rules/drove { Day, March }
import ./rules/inns { Inn, Terms }
import ./rules/measures { miles, money, price_a_pound, weight }

pub fn geese(count: Int) -> Text { count.with_noun("goose", "geese") }

pub fn listed(items: [Text]) -> Text {
  if items.size < 2 { return items.join("") }
  "{items[..items.size - 1].join(", ")} and {items[items.size - 1]}"
}

pub fn days(count: Int) -> Text { count.with_noun("day", "days") }

// The last of the 42 days is Michaelmas, 29 September.
pub fn date(day: Int) -> Text {
  if day <= 13 { "{day + 18} August" } else { "{day - 13} September" }
}

pub fn way_title(way: Way) -> Text { "{way.surface.title} to {way.to.title}" }

pub fn the_inn(inn: Inn) -> Text { "the {inn.sign}" }

fn possessive(inn: Inn) -> Text {
  if inn.sign.ends_with("s") { "{inn.sign}'" } else { "{inn.sign}'s" }
}

// This is "the Anchor's bargain", or "the Swan's and the Feathers' bargains".
pub fn bargains_of(inns: [Inn]) -> Text {
  owners = inns.map(inn => "the {possessive(inn)}")
  "{listed(owners)} {if inns.size == 1 { "bargain" } else { "bargains" }}"
}

pub fn inn_title(inn: Inn) -> Text { "The {inn.sign}, {inn.town.title}" }

pub fn wants(terms: Terms) -> Text {
  birds = "{geese(terms.geese)} of {weight(terms.inn.least_ounces())} or more"
  "{birds}, by day {terms.inn.last_day}, at {price_a_pound(terms.rate())}"
}

// This is none while the bargain is open.
pub fn ending_of_bargain(bargain: Bargain) -> Text? {
  (inn, pledge) = (bargain.terms.inn, money(bargain.terms.pledge()))
  subject = "The {possessive(inn)} bargain"
  why = match bargain.outcome {
    :open => return none
    :kept => return "{subject} was kept, and the pledge of {pledge} came back."
    :lost(:out_of_reach) => "the flock took a way that doesn't lead to {inn.town.title}"
    :lost(:too_late) => "the geese weren't delivered by day {inn.last_day}"
    :lost(:too_few_geese) => "fewer than {geese(bargain.terms.geese)} were left"
  }

  "{subject} was lost, since {why}. The inn kept the pledge of {pledge}."
}

pub fn account_of(day: Day) -> Text {
  match day {
    :walked(march) => account_of_march(march)
    :grazed(farm, ounces) => "Grazed {farm.title}, and the flock put on {weight(ounces)}."
    :rested => "Rested, and let their feet mend."
  }
}

fn account_of_march(march: March) -> Text {
  var account = "Walked {miles(march.quarters)}"
  if march.did_arrive {
    account += " into {march.way.to.title}."
  } else if march.straggler is some(id) {
    account += ", at {goose_name(id)}'s pace."
  } else {
    account += ", with every bird riding."
  }

  if march.pricked is some(id) { account += " {goose_name(id)} trod on a thorn." }
  account
}

expect [1, 13, 14, 42].map(date) == ["19 August", "31 August", "1 September", "29 September"]
