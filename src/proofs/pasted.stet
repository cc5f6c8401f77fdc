// The lemmas behind the claims about pasted codes.
part of pasted

proof fn plain_in_parts(text: [u8], before: [u8], middle: [u8], after: [u8]) {
  require text == before + middle + after
  claim plain(text) == plain(before) + plain(middle) + plain(after)
}

proof fn plain_with_item_at(text: [u8], at: Int, character: u8) {
  require 0 <= at < text.size
  claim plain(text.with_item_at(at, character))
    == plain(text[..at]) + plain([character]) + plain(text[at + 1..])
}

proof fn neighboring_gaps_are_alike(seasons: Seasons, text: [u8], at: Int) {
  require 0 < at < text.size, is_gap(text[at - 1]), is_gap(text[at])
  claim is_doubtful_gap(seasons, text, at) == is_doubtful_gap(seasons, text, at - 1)

  prove every character in alphabet.bytes {
    plain(text.with_item_at(at, character)) == plain(text.with_item_at(at - 1, character))
  } by {
    plain_in_parts(
      text.with_item_at(at, character),
      text[..at - 1],
      [text[at - 1], character],
      text[at + 1..],
    )
    plain_in_parts(
      text.with_item_at(at - 1, character),
      text[..at - 1],
      [character, text[at]],
      text[at + 1..],
    )
  }
}

proof fn gaps_go_in_two_passes(text: [u8]) {
  claim text.filter(character => character != ' ').filter(character => character != '-')
    == text.filter(character => not is_gap(character))

  if text.size > 0 { gaps_go_in_two_passes(text[..text.size - 1]) }
}

proof fn replacing_removes(text: [u8], gap: u8) {
  claim text.replace([gap], []) == text.filter(character => character != gap)

  at = text.find_bytes([gap]) else {
    prove every i in 0..text.size { text[i..i + 1] != [gap] }
    filter_all(text, character => character != gap)
    return
  }

  filter_all(text[..at], character => character != gap)
  replacing_removes(text[at + 1..], gap)
}

// A valid code is refused once a gap takes the place of one of its characters.
proof fn a_gap_for_a_character_is_doubtful(seasons: Seasons, whole: [u8], gapped: [u8], at: Int) {
  require 0 <= at < min(whole.size, gapped.size), whole == gapped.with_item_at(at, whole[at])
  require is_gap(gapped[at]), not is_gap(whole[at])
  require is_code(seasons, plain(whole)), is_in_alphabet(plain(whole))
  claim is_doubtful_gap(seasons, gapped, at)

  character = capital(whole[at])
  plain_with_item_at(gapped, at, whole[at])
  plain_with_item_at(gapped, at, character)
  prove plain(whole)[plain(gapped[..at]).size] == character
  prove alphabet.bytes.has(character)
  prove plain(gapped.with_item_at(at, character)) == plain(whole)
}

// Unless it trades a gap for a character, a replacement either leaves the plain code alone, or
// replaces one character there too.
proof fn a_replacement_is_noticed(good: [u8], mistyped: [u8], at: Int, typo: u8) {
  require 0 <= at < good.size, mistyped == good.with_item_at(at, typo)
  require is_gap(typo) == is_gap(good[at])
  require is_in_alphabet(plain(good)), is_in_alphabet(plain(mistyped))
  claim plain(mistyped) == plain(good) or checksum(plain(mistyped)) != checksum(plain(good))

  (before, after) = (good[..at], good[at + 1..])
  plain_in_parts(good, before, [good[at]], after)
  plain_in_parts(mistyped, before, [typo], after)
  if plain(mistyped) == plain(good) { return }
  digits.one_typo_changes_the_checksum(plain(good), plain(before).size, capital(typo))
}

// A swap either leaves the plain code alone, or swaps two neighbors there too.
proof fn a_swap_is_noticed(good: [u8], mistyped: [u8], at: Int) {
  require 0 < at < good.size, mistyped == swapped(good, at)
  require is_in_alphabet(plain(good)), is_in_alphabet(plain(mistyped))
  claim plain(mistyped) == plain(good) or checksum(plain(mistyped)) != checksum(plain(good))

  (before, after) = (good[..at - 1], good[at + 1..])
  plain_in_parts(good, before, [good[at - 1], good[at]], after)
  plain_in_parts(mistyped, before, [good[at], good[at - 1]], after)
  if plain(mistyped) == plain(good) { return }
  prove plain(mistyped) == swapped(plain(good), plain(before).size + 1)
  digits.a_swap_changes_the_checksum(plain(good), plain(before).size + 1)
}
