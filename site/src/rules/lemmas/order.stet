// Steps in the proof that filling an order, a breed at a time, costs its price.
part of order

// What the birds of the first few breeds cost.
spec fn price_of_first(geese: [Breed], breeds: Int) -> Int {
  geese.sum(breed => if Int(breed) < breeds { breed.price } else { 0 })
}

proof fn next_breed(geese: [Breed], breed: Breed) {
  spec count = geese.count(other => other == breed)
  claim geese.count(other => Int(other) < Int(breed) + 1)
    == geese.count(other => Int(other) < Int(breed)) + count
  claim price_of_first(geese, Int(breed) + 1)
    == price_of_first(geese, Int(breed)) + breed.price * count
  claim price_of_first(geese, Int(breed) + 1) <= geese.sum(other => other.price)
}
