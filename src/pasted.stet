// Codes as they're pasted from chat: in any case, and with spaces and dashes anywhere.
import ./codes { decode }
import ./digits { is_in_alphabet, swapped }
import ./seasons { Seasons }

spec fn is_skipped(character: u8) -> Bool { character == ' ' or character == '-' }

spec fn capital(character: u8) -> u8 {
  if 'a' <= character <= 'z' { character - 'a' + 'A' } else { character }
}

// The text in capitals, without its spaces and dashes.
pub spec fn plain(text: [u8]) -> [u8] {
  text.filter(character => not is_skipped(character)).map(character => capital(character))
}

// Returns the plain code, or fails if the pasted one is refused.
pub fn accept(seasons: Seasons, pasted: Str) -> Text {
  claim if succeeds { result == plain(pasted) }

  code = tidy(pasted)
  _ = decode(seasons, code)
  code
}

// Every character but a space or a dash stays, so the decoder can refuse what isn't a code's.
pub fn tidy(pasted: Str) -> Text {
  claim result == plain(pasted)

  // **A code that was accepted as it stood is left as it is.**
  claim if is_in_alphabet(pasted) { result == pasted }

  // **Nothing else can pass for a code's character.**
  claim if is_in_alphabet(result) {
    every character in pasted.bytes {
      character is ' ' | '-' | '2'..='9' | 'A'..='Z' | 'a'..='z'
        and character is not ('I' | 'L' | 'O' | 'i' | 'l' | 'o')
    }
  }

  proof replacing_skips(pasted, ' ')
  proof replacing_skips(pasted.bytes.replace(" ", ""), '-')
  proof skips_in_two_passes(pasted)
  pasted.replace(" ", "").replace("-", "").upper_ascii()
}

proof fn skips_in_two_passes(text: [u8]) {
  claim text.filter(character => character != ' ').filter(character => character != '-')
    == text.filter(character => not is_skipped(character))

  if text.size > 0 { skips_in_two_passes(text[..text.size - 1]) }
}

proof fn replacing_skips(text: [u8], skipped: u8) {
  claim text.replace([skipped], []) == text.filter(character => character != skipped)

  at = text.find_bytes([skipped]) else {
    prove every i in 0..text.size { text[i..i + 1] != [skipped] }
    filter_all(text, character => character != skipped)
    return
  }

  filter_all(text[..at], character => character != skipped)
  replacing_skips(text[at + 1..], skipped)
}

// **One character replaced, or two neighbors swapped, never turns an accepted code into another,**
// even if either character is a space or a dash.
pub proof fn a_typo_never_gives_another_code(
  seasons: Seasons,
  good: Str,
  mistyped: Str,
  at: Int,
  typo: u8,
) {
  require 0 <= at < good.size
  require mistyped == good.bytes.with_item_at(at, typo)
    or (at > 0 and mistyped == swapped(good, at))
  claim if accept(seasons, good) returns code {
    if accept(seasons, mistyped) returns other { other == code }
  }

  // The typo either leaves the plain code alone, or is the same kind of typo there.
  if not is_in_alphabet(plain(good)) or not is_in_alphabet(plain(mistyped)) { return }
  after = good.bytes[at + 1..]
  if mistyped == good.bytes.with_item_at(at, typo) and is_skipped(typo) == is_skipped(good[at]) {
    before = good.bytes[..at]
    plain_in_parts(good, before, [good[at]], after)
    plain_in_parts(mistyped, before, [typo], after)
    if plain(mistyped) == plain(good) { return }
    prove plain(mistyped) == plain(good).with_item_at(plain(before).size, capital(typo))
    digits.one_typo_changes_the_checksum(plain(good), plain(before).size, capital(typo))
  } else {
    before = good.bytes[..at - 1]
    plain_in_parts(good, before, [good[at - 1], good[at]], after)
    plain_in_parts(mistyped, before, [good[at], good[at - 1]], after)
    if plain(mistyped) == plain(good) { return }
    prove plain(mistyped) == swapped(plain(good), plain(before).size + 1)
    digits.a_swap_changes_the_checksum(plain(good), plain(before).size + 1)
  }
}

proof fn plain_in_parts(text: [u8], before: [u8], middle: [u8], after: [u8]) {
  require text == before + middle + after
  claim plain(text) == plain(before) + plain(middle) + plain(after)
}
