// Builds as share codes. A code's number is a series of choices in mixed radix, with the first
// choice in the lowest place: the season, and then a rank for each of that season's skills. A
// skill's radix is the number of ranks that the earlier choices leave open.
import big { Nat }
import ./build { Build }
import ./digits { checksum, is_in_alphabet, spelled, take_digit, with_digit }
import ./seasons { Seasons }
import ./tree { Rank, Tree, season_slots }

// The ways that a well-spelled code can fail to be a build.
pub type NotABuild = unknown_season(Int) | too_many_choices(season: Int)

pub spec fn code_of(build: Build) -> [u8] { spelled(packed(build.tree, build.ranks, 0)) }

pub spec fn is_code(seasons: Seasons, text: [u8]) -> Bool {
  any build: Build { seasons.has(build.tree) and text == code_of(build) }
}

// The number that begins with these choices, where `rest` holds the later ones.
spec fn packed(tree: Tree, ranks: [Rank], rest: Int) -> Int {
  claim if rest >= 0 { result > 0 and result % season_slots == tree.season }

  last = ranks.last() else return rest * season_slots + tree.season
  earlier = ranks[..ranks.size - 1]
  packed(tree, earlier, rest * (tree.ceiling(earlier, tree.budget) + 1) + last)
}

pub fn encode(build: Build) -> Text {
  claim result == code_of(build)

  tree = build.tree
  var number = Nat.zero()
  for at, rank in reverse build.ranks {
    invariant packed(tree, build.ranks[..at], number.value()) == packed(tree, build.ranks, 0)

    number = with_digit(number, tree.highest_rank(build.ranks[..at], tree.budget) + 1, rank)
  }

  digits.write(with_digit(number, season_slots, tree.season))
}

pub fn decode(seasons: Seasons, code: Str) -> Build {
  claim if succeeds { seasons.has(result.tree) and code == code_of(result) }

  // **Every build's code is accepted, and gives that build.**
  claim every build: Build {
    if seasons.has(build.tree) and code == code_of(build) { succeeds and result == build }
  }

  // **A code with a bad check character is refused.**
  claim if succeeds { is_in_alphabet(code) and checksum(code) == 0 }

  var number = digits.read(code)
  spec whole = number.value()
  season = take_digit(edit number, season_slots)
  tree = seasons.get(season - 1) else fail NotABuild.unknown_season(season)
  var ranks = List<Rank>()
  for at in 0..tree.skills.size {
    invariant ranks.size == at and tree.allows(ranks)
    invariant packed(tree, ranks, number.value()) == whole

    rank = take_digit(edit number, tree.highest_rank(ranks, tree.budget) + 1)
    ranks.push(rank)
  }

  prove every build: Build {
    if build.tree == tree and packed(tree, build.ranks, 0) == whole {
      build.ranks == ranks and number.value() == 0
    }
  } by {
    packs_one_way(tree, build.ranks, 0, ranks, number.value())
  }

  if not number.is_zero() { fail NotABuild.too_many_choices(season) }
  Build(tree, ranks)
}

pub fn is_valid(seasons: Seasons, code: Str) -> Bool {
  claim result == is_code(seasons, code)

  _ = decode(seasons, code) catch _ { return false }
  true
}

// **A valid code, decoded and encoded again, is the same text.**
pub proof fn a_code_reads_back(seasons: Seasons, code: Str) {
  claim if decode(seasons, code) returns build {
    if encode(build) returns text { text == code }
  }
}

// Different choices give different numbers.
proof fn packs_one_way(tree: Tree, a: [Rank], a_rest: Int, b: [Rank], b_rest: Int) {
  claim if a.size == b.size
      and tree.allows(a)
      and tree.allows(b)
      and packed(tree, a, a_rest) == packed(tree, b, b_rest) {
    a == b and a_rest == b_rest
  }

  if a.size != b.size or a.size == 0 or a.size > tree.skills.size { return }
  last = a.size - 1
  tree.allows_one_more(a[..last], a[last])
  tree.allows_one_more(b[..last], b[last])
  packs_one_way(
    tree,
    a[..last],
    a_rest * (tree.ceiling(a[..last], tree.budget) + 1) + a[last],
    b[..last],
    b_rest * (tree.ceiling(b[..last], tree.budget) + 1) + b[last],
  )
}
