// A save is tested against its types' claims as it's read, so a new claim could lock a player out.
import json
import ../helpers/games { drove_in, game_of, sound_geese, two_for }
import ./country { Way }
import ./drove { Day, March }
import ./game { Game }

// The first version of the game wrote this, on day 4 of a second year. Only its spacing is ours.
const second_year: Str = embed "samples/second_year.json"

test "a game that the first version saved can be played on" {
  var game = json.decode<Game>(second_year)
  expect (game.year(), game.purse()) == (2, 1240)

  // A cottager gives 15d, 17d and 23d for 139, 160 and 215 ounces.
  expect game.play(:on_the_road(:sell([0, 2, 5])))
  expect game.play(:go_home)
  expect (game.year(), game.purse()) == (3, 1240 + 15 + 17 + 23)
}

// It's raining, so 3½ miles of fields cost a walker two ounces.
test "the riders in an old save lose weight from their next walk" {
  var game = json.decode<Game>(second_year)
  expect game.play(:on_the_road(:walk(:parsons_path)))
  expect drove_in(game).flock.geese_in_hand().map(goose => Int(goose.ounces))
    == [139 - 1, 160 - 1, 215 - 2]
}

// The last version that had no inns ended with this purse too.
test "an old save on the road has no bargains, and the same moves end it with the same purse" {
  var game = json.decode<Game>(second_year)
  route: List<Way> = [:parsons_path, :otterford_road, :mill_path, :tollerton_road, :kings_road]
  for way in route {
    while game.play(:on_the_road(:walk(way))) {}
  }

  expect game.play(:go_home) and game.purse() == 1384
  expect game.past.map(season => season.bargains_taken) == [0, 0]
}

// Whether the save is still read once each of these pieces of it has been replaced.
fn is_believed(edits: [(Str, Str)]) -> Bool {
  var text: Text = second_year
  for (honest, forged) in edits {
    expect text.contains(honest)
    text = text.replace(honest, forged)
  }

  json.try_decode<Game>(text) is not none
}

expect is_believed([(`"tenderness": 69`, `"tenderness": 70`)])

// Each of these leaves the count of the sales and their sum as they were.
test "a save isn't believed if a sale has the wrong bird, weight, buyer or money" {
  expect not is_believed([(`"bird": 1,`, each(`"bird": 0,`, `"bird": 3,`, `"bird": 6,`))])
  expect not is_believed([(`"bird": 1, "ounces": 129`, `"bird": 1, "ounces": 130`)])
  expect not is_believed([(`"buyer": "higgler"`, `"buyer": "poulterer"`)])
  expect not is_believed([(`"pence": 18`, `"pence": 19`), (`"pence": 22`, `"pence": 21`)])
}

test "a save isn't believed if the fair bought a bird that never got there" {
  expect not is_believed([
    (`["higgler", 18]`, `["fair", 48]`),
    (`"higgler"}}, "pence": 18`, `"fair"}}, "pence": 48`),
    (`"purse": 1240`, `"purse": 1270`),
  ])
}

test "a save isn't believed if its trail skips part of the way" {
  expect not is_believed([
    (`["parsons_path"]`, each(`["abbey_path"]`, `["parsons_path", "abbey_path"]`)),
  ])
}

// Otherwise a flock could fatten in one field while another lost the grain.
test "a save isn't believed if it files a field under another farm" {
  expect not is_believed([(`"farm": "parsons_piece"`, `"farm": "mill_field"`)])
}

test "a save isn't believed if a bargain is at odds with its pledges, or is open past hope" {
  var game =
    game_of(sound_geese(4), bargains: [two_for(:anchor), two_for(:swan)], ways: [:fen_causeway])
  expect game.play(:on_the_road(:deliver(:anchor, [0, 1])))
  honest = json.encode(game)
  (truth, forgery) = each(
    (`"outcome":"kept"`, `"outcome":"open"`),
    (`"outcome":"kept"`, `"outcome":{"lost":"too_late"}`),
    (`"outcome":"open"`, `"outcome":"kept"`),
    (`{"pledge_returned":"anchor"}`, `{"pledge_returned":"swan"}`),
    (`{"pledge":"swan"}`, `"cart_hire"`),
    (`["fen_causeway"]`, `["fen_causeway","eel_path"]`),
  )

  expect honest.contains(truth) and json.decode<Game>(honest) == game
  expect json.try_decode<Game>(honest.replace(truth, forgery)) is none
}

type NearTheFlock = Int where -2 <= it <= 7
type FewWalks = List<(NearTheFlock?, NearTheFlock?)> where it.size <= 4

// Six birds were bought. Three of them have been sold, and the diary may still name those.
test "a save is believed just if every bird in its diary was bought" (walks: FewWalks) {
  var days = ""
  for (straggler, pricked) in walks {
    march = March { way: :parsons_path, quarters: 4, did_arrive: false, straggler, pricked }
    days += "{json.encode(Day.walked(march))}, "
  }

  named = walks.flat_map(walk => [walk.0, walk.1]).filter_map(id => id)
  expect is_believed([(`"rested"`, days + `"rested"`)]) == named.all(id => id is 0..=5)
}
