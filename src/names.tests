import ./tree { Skill }

fn tree_of(names: [(Text, Text)]) -> Tree {
  skills = names.map(((id, name)) => Skill { id, name, max_rank: 1, cost: 1 })
  Tree { season: 1, name: "Sample", budget: 9, skills }
}

// The player has every skill but the last.
fn found(name: Str) -> Text? {
  before = tree_of([("a", "Axe"), ("b", "Bow"), ("c", "Épée"), ("d", "BOW"), ("e", "Dart")])
  after = tree_of([("b", "Axe"), ("a", "Hatchet"), ("d", "Dart"), ("e", "Pin"), ("f", "Flail")])
  id_named(name, Build(before, [1, 1, 1, 1, 0]), after)
}

test found {
  "Axe"     => "a"  // The code's season comes first.
  "hATCHET" => "a"
  "BOW"     => "b"  // This is the earlier of two.
  "Dart"    => "d"  // The player doesn't have the old Dart.
  "ÉPéE"    => "c"
  "épée"    => none  // Only the case of A to Z is ignored.
  "Pin"     => none
  "Flail"   => none
  "a"       => none
  "Axe "    => none
  ""        => none
}
