const ten_pounder = Goose { breed: :saddleback, ounces: 160 }

test "five miles of turnpike cost weight, and bruise bare feet" {
  var goose = ten_pounder
  goose.walk(20, :hard)
  expect (goose.ounces, goose.soreness, goose.feet()) == (157, 20, :tender)
}

test "tar and sand take most of the bruising, and wear away" {
  var goose = Goose { ..ten_pounder, tar: 100 }
  goose.walk(20, :hard)
  expect (goose.ounces, goose.soreness, goose.tar) == (157, 8, 89)
}

test "sore feet slow a goose, but never stop it" {
  paces = [0, 50, 100].map(soreness => Goose { ..ten_pounder, soreness }.pace(:hard))
  expect paces == [28, 18, 7]
  expect Goose { ..ten_pounder, soreness: 100 }.pace(:muddy) == 4
}

test "a goose stops eating at its breed's prime weight" {
  expect ten_pounder.appetite(9) == 9
  expect Goose { ..ten_pounder, ounces: 252 }.appetite(9) == 4
}

test "ten pounds at sixpence fetch five shillings" {
  expect ten_pounder.worth(24) == 60
  expect Goose { ..ten_pounder, ounces: 162 }.worth(24) == 60
}

test "a new bird is lean, sound and barefoot" (breed: Breed, seed: Int, position: u8) {
  goose = hatch(breed, seed, position)
  expect (goose.ounces - breed.lean).abs() <= 8 and goose.soreness == 0 and goose.tar == 0
}

test "the last of the tar still helps, and tender feet bruise in proportion" {
  var goose = Goose { ..ten_pounder, tar: 1, tenderness: 200 }
  goose.walk(20, :hard)
  expect (goose.soreness, goose.tar) == (16, 0)
  goose.walk(20, :hard)
  expect goose.soreness == 16 + 40
}
