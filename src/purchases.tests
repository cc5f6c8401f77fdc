import ./helpers { build_in }

test "a purchase is for the skills that directly need its extra ranks" {
  original = build_in(1, [("focus", 1), ("spark", 1)])
  ranks: List<(Text, Int)> = [
    ("focus", 3),
    ("agility", 3),
    ("spark", 2),
    ("fireball", 2),
    ("tidecall", 1),
    ("blink", 1),
  ]
  bought = purchases(original, build_in(4, ranks))
  expect bought.map(each => each.name)
    == ["Focus", "Agility", "Kindle", "Fireball", "Tidecall", "Blink"]

  // Kindle only needs the Focus that it had, Fireball needs it indirectly, and Frostbite isn't
  // taken.
  expect bought[0]
    == Purchase { name: "Focus", had: 1, rank: 3, points: 2, needed_by: ["Tidecall", "Blink"] }
  expect bought[3] == Purchase { name: "Fireball", had: 0, rank: 2, points: 6, needed_by: [] }
}

test "a rank that's kept or lost isn't a purchase" {
  original = build_in(1, [("vigor", 2), ("luck", 5)])
  expect purchases(original, build_in(4, [("vigor", 2), ("luck", 3)])).is_empty()
}
