// The game counts in whole numbers of small units, so that nothing is lost to rounding: money in
// pence, prices in farthings a pound, weight in ounces and distance in quarter miles. This file
// writes them out as a drover would.

pub const pence_a_shilling = 12
pub const pence_a_pound = 240
pub const ounces_a_pound = 16
pub const quarters_a_mile = 4

// Writes pounds, shillings and pence, such as "£1 4s 6d", and leaves out any that are zero.
pub fn money(pence: Int) -> Text {
  amount = pence.abs()
  shillings = amount % pence_a_pound / pence_a_shilling
  odd_pence = amount % pence_a_shilling

  var parts = List<Text>()
  if amount >= pence_a_pound { parts.push("£{amount / pence_a_pound}") }
  if shillings > 0 { parts.push("{shillings}s") }
  if odd_pence > 0 or amount == 0 { parts.push("{odd_pence}d") }
  sign = if pence < 0 { "−" } else { "" }
  "{sign}{parts.join(" ")}"
}

pub fn weight(ounces: Int) -> Text {
  (pounds, odd_ounces) = (ounces / ounces_a_pound, ounces % ounces_a_pound)
  if pounds == 0 { return "{odd_ounces} oz" }
  if odd_ounces == 0 { "{pounds} lb" } else { "{pounds} lb {odd_ounces} oz" }
}

pub fn miles(quarters: Int) -> Text {
  unit = if 0 < quarters <= quarters_a_mile { "mile" } else { "miles" }
  "{in_fourths(quarters)} {unit}"
}

pub fn price_a_pound(farthings: Int) -> Text {
  if farthings % 4 == 0 { "{money(farthings / 4)} a lb" } else { "{in_fourths(farthings)}d a lb" }
}

fn in_fourths(fourths: Int) -> Text {
  fraction = match fourths % 4 {
    1 => "¼"
    2 => "½"
    3 => "¾"
    else => ""
  }

  if 0 < fourths < 4 { fraction } else { "{fourths / 4}{fraction}" }
}
