// A save is tested against its types' claims as it's read, so a new claim could lock a player out.
import json
import ./game { Game }

// The first version of the game wrote this, on day 4 of a second year. Only its spacing is ours.
const second_year: Str = embed "samples/second_year.json"

test "a game that the first version saved can be played on" {
  var game = json.decode<Game>(second_year)
  expect (game.year(), game.purse()) == (2, 1240)

  // A cottager gives 15d, 17d and 23d for 139, 160 and 215 ounces.
  expect game.play(:on_the_road(:sell([0, 2, 5])))
  expect game.play(:go_home)
  expect (game.year(), game.purse()) == (3, 1240 + 15 + 17 + 23)
}
