import ./rules/order { largest_flock }

const goose_names: List<Text> = [
  "Agnes", "Barnaby", "Clover", "Dorcas", "Ezra", "Fennel", "Gertie", "Hob", "Ivy", "Jethro",
  "Keziah", "Lettice", "Mabel", "Noll", "Obadiah", "Patience", "Quince", "Rufus", "Sage", "Tabitha",
  "Uriah", "Verity", "Wilf", "Yarrow", "Zillah", "Admiral", "Bishop", "Crumpet", "Duchess", "Enoch",
  "Flossie", "Gideon", "Hester", "Inigo", "Jemima", "Kit", "Lavender", "Madge", "Nettle", "Onion",
  "Parsnip", "Queenie", "Rook", "Silas", "Teasel", "Ursula", "Vicar", "Winnie", "Amos", "Bramble",
  "Comfrey", "Dumpling", "Edith", "Fidget", "Gammer", "Humbug", "Isaac", "Juniper", "Kettle", "Lob",
  "Mercy", "Nutmeg", "Oswald", "Pippin", "Reuben", "Sorrel", "Thimble", "Violet", "Wat", "Alderman",
  "Beadle", "Custard", "Damson", "Eunice", "Farthing", "Goody", "Hodge", "Posset", "Sexton",
  "Tansy",
]

// The name of the bird at this position in the flock.
pub fn goose_name(id: Int) -> Text { goose_names[id % goose_names.size] }

test "every bird in the largest flock has a name of its own" {
  expect Set.of(goose_names).size == largest_flock
}
