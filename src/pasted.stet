// Codes as they're pasted from chat: in any case, and with gaps anywhere. A gap is a space or a
// dash.
part proofs/pasted

import ./codes { decode, is_code, is_valid }
import ./digits { alphabet, checksum, is_in_alphabet, swapped }
import ./seasons { Seasons }

// The text is a valid code, but a gap in it could be a typo for a longer one.
pub type DoubtfulGap {}

spec fn is_gap(character: u8) -> Bool { character == ' ' or character == '-' }

spec fn capital(character: u8) -> u8 {
  if 'a' <= character <= 'z' { character - 'a' + 'A' } else { character }
}

// The text in capitals, without its gaps.
pub spec fn plain(text: [u8]) -> [u8] {
  text.filter(character => not is_gap(character)).map(character => capital(character))
}

// Whether there's a gap here, and a code's character in its place gives a valid code.
spec fn is_doubtful_gap(seasons: Seasons, text: [u8], at: Int) -> Bool {
  0 <= at < text.size and is_gap(text[at]) and any character in alphabet.bytes {
    is_code(seasons, plain(text.with_item_at(at, character)))
  }
}

// Returns the plain code, or fails if the pasted one is refused.
pub fn accept(seasons: Seasons, pasted: Str) -> Text {
  claim if succeeds { result == plain(pasted) }
  claim succeeds
    == (is_code(seasons, plain(pasted))
      and every at in 0..pasted.size { not is_doubtful_gap(seasons, pasted, at) })

  // Text that isn't a code is refused for that, whatever its gaps.
  claim if fails DoubtfulGap(_) { is_code(seasons, plain(pasted)) }

  code = tidy(pasted)

  // Only the failure is wanted here, since it tells the player why the text isn't a code. `run`
  // decodes the build again, so that its claims hold for any code that it's given.
  _ = decode(seasons, code)
  for at in 0..pasted.size {
    if not has_gap_at(pasted, at) { continue }

    // A run of gaps can be very long, and trying its first covers them all.
    if at > 0 and has_gap_at(pasted, at - 1) {
      proof neighboring_gaps_are_alike(seasons, pasted, at)
      continue
    }

    if can_fill_gap(seasons, pasted, at) { fail DoubtfulGap {} }
  }

  code
}

fn has_gap_at(pasted: Str, at: Size) -> Bool {
  proved require at < pasted.size
  claim result == is_gap(pasted[at])

  pasted[at] is ' ' | '-'
}

fn can_fill_gap(seasons: Seasons, pasted: Str, at: Size) -> Bool {
  proved require at < pasted.size and is_gap(pasted[at])
  claim result == is_doubtful_gap(seasons, pasted, at)

  (before, after) = (tidy(pasted[..at]), tidy(pasted[at + 1..]))
  for done, character in alphabet.bytes {
    invariant every tried in alphabet.bytes[..done] {
      not is_code(seasons, plain(pasted.bytes.with_item_at(at, tried)))
    }

    proof plain_with_item_at(pasted, at, character)
    if is_valid(seasons, "{before}{Char(character)}{after}") { return true }
  }

  false
}

// Every character but a gap stays, so the decoder can refuse what isn't a code's.
pub fn tidy(pasted: Str) -> Text {
  claim result == plain(pasted)

  // **A code that's already plain is left as it is.**
  claim if is_in_alphabet(pasted) { result == pasted }

  // **Nothing else can pass for a code's character.**
  claim if is_in_alphabet(result) {
    every character in pasted.bytes {
      character is ' ' | '-' | '2'..='9' | 'A'..='Z' | 'a'..='z'
        and character is not ('I' | 'L' | 'O' | 'i' | 'l' | 'o')
    }
  }

  proof replacing_removes(pasted, ' ')
  proof replacing_removes(pasted.bytes.replace(" ", ""), '-')
  proof gaps_go_in_two_passes(pasted)
  pasted.replace(" ", "").replace("-", "").upper_ascii()
}

// **One character replaced, or two neighbors swapped, never turns an accepted code into another,**
// even if either character is a space or a dash.
pub proof fn a_typo_never_gives_another_code(
  seasons: Seasons,
  good: Str,
  mistyped: Str,
  at: Int,
  typo: u8,
) {
  require 0 <= at < good.size
  require mistyped == good.bytes.with_item_at(at, typo)
    or (at > 0 and mistyped == swapped(good, at))
  claim if accept(seasons, good) returns code {
    if accept(seasons, mistyped) returns other { other == code }
  }

  if not is_in_alphabet(plain(good)) or not is_in_alphabet(plain(mistyped)) { return }
  if not is_code(seasons, plain(good)) or not is_code(seasons, plain(mistyped)) { return }

  if mistyped != good.bytes.with_item_at(at, typo) {
    a_swap_is_noticed(good, mistyped, at)
  } else if is_gap(typo) == is_gap(good[at]) {
    a_replacement_is_noticed(good, mistyped, at, typo)
  } else if is_gap(typo) {
    a_gap_for_a_character_is_doubtful(seasons, good, mistyped, at)
  } else {
    a_gap_for_a_character_is_doubtful(seasons, mistyped, good, at)
  }
}
