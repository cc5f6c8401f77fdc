// A large number as a code's text: its digits in base 31, highest first, and then a check
// character.
import big { Nat }

// This leaves out 0, 1, I, L and O, which are easily confused.
pub const alphabet = "23456789ABCDEFGHJKMNPQRSTUVWXYZ"
const base = 31

type Digit = Int where 0 <= it < base

pub type Misspelling = bad_character | too_short | bad_check | leading_zero

// Returns `number * radix + digit`.
pub fn with_digit(number: Nat, radix: Size, digit: Size) -> Nat {
  claim result.value() == number.value() * radix + digit

  number.mul(Nat.from_u64(u64(radix))).add(Nat.from_u64(u64(digit)))
}

// Removes the number's lowest digit in this radix, and returns it.
pub fn take_digit(edit number: Nat, radix: Size) -> Size {
  require radix >= 1
  claim result < radix and number.value() * radix + result == (old number).value()

  division = number.div_rem(Nat.from_u64(u64(radix))) else panic("a radix isn't 0")
  digit = division.remainder.to_u64() else panic("a digit is below its radix")
  number = division.quotient
  Int(digit)
}

pub spec fn is_in_alphabet(text: [u8]) -> Bool {
  every character in text { position(character) >= 0 }
}

// A character's value as a digit, or -1 if it isn't in the alphabet.
spec fn position(character: u8) -> Int {
  claim -1 <= result < base
  claim if result >= 0 { alphabet[result] == character }
  claim every digit in 0..base {
    if alphabet[digit] == character { result == digit }
  }

  alphabet.find(character) else -1
}

spec fn numeral(number: Int) -> [u8] {
  claim is_in_alphabet(result)
  claim (result.size > 0) == (number > 0)
  claim if number > 0 { result[0] != alphabet[0] }

  if number <= 0 { return [] }
  numeral(number / base) + [alphabet[number % base]]
}

// The check character is the one that brings this to 0.
pub spec fn checksum(text: [u8]) -> Int {
  claim 0 <= result < base

  last = text.last() else return 1
  (checksum(text[..text.size - 1]) * 3 + position(last)).floor_mod(base)
}

pub spec fn spelled(number: Int) -> [u8] {
  numeral(number) + [alphabet[(base - checksum(numeral(number))) * 3 % base]]
}

fn digit_of(character: u8) -> Digit {
  proved require position(character) >= 0
  claim result == position(character)

  alphabet.find(character) else panic("the text is in the alphabet")
}

fn check_character(body: [u8]) -> u8 {
  proved require is_in_alphabet(body)
  claim result == alphabet[(base - checksum(body)) * 3 % base]

  var sum: Digit = 1
  for at, character in body {
    invariant sum == checksum(body[..at])

    sum = (sum * 3 + digit_of(character)) % base
  }

  alphabet[(base - sum) * 3 % base]
}

pub fn write(take number: Nat) -> Text {
  claim result == spelled((old number).value())

  var characters = List<u8>()
  while not number.is_zero() {
    invariant numeral(number.value()) + characters == numeral((old number).value())

    characters.insert(0, alphabet[take_digit(edit number, base)])
  }

  characters.push(check_character(characters))
  characters.into_text() else panic("the alphabet is ASCII")
}

pub fn read(text: Str) -> Nat {
  // A number has just one spelling, which is always accepted.
  claim if succeeds { text == spelled(result.value()) }
  claim every number: Int {
    if number > 0 and text == spelled(number) { succeeds and result.value() == number }
  }

  // **A bad check character is refused.**
  claim if succeeds { is_in_alphabet(text) and checksum(text) == 0 }
  claim if is_in_alphabet(text) and text.size >= 2 and checksum(text) != 0 {
    fails Misspelling.bad_check
  }

  if not text.bytes.all(character => alphabet.has(character)) { fail Misspelling.bad_character }
  if text.size < 2 { fail Misspelling.too_short }
  body = text.bytes[..text.size - 1]
  if text[body.size] != check_character(body) { fail Misspelling.bad_check }
  if body[0] == alphabet[0] { fail Misspelling.leading_zero }

  var number = Nat.zero()
  for at, character in body {
    invariant numeral(number.value()) == body[..at]

    number = with_digit(number, base, digit_of(character))
  }

  number
}

proof fn numerals_differ(a: Int, b: Int) {
  about numeral(a), numeral(b)
  claim if a >= 0 and b >= 0 and numeral(a) == numeral(b) { a == b }

  if a > 0 and b > 0 { numerals_differ(a / base, b / base) }
}

// This and `a_swap_changes_the_checksum` are lemmas for the rule about typos, which is
// `a_typo_never_gives_another_code` in pasted.stet.
pub proof fn one_typo_changes_the_checksum(text: [u8], at: Int, typo: u8) {
  require is_in_alphabet(text), is_in_alphabet([typo]), 0 <= at < text.size, typo != text[at]
  claim checksum(text.with_item_at(at, typo)) != checksum(text)

  if at < text.size - 1 {
    one_typo_changes_the_checksum(text[..text.size - 1], at, typo)
  }
}

// Swaps the character at this position with the one before it.
pub spec fn swapped(text: [u8], at: Int) -> [u8] {
  require 0 < at < text.size

  text.with_item_at(at - 1, text[at]).with_item_at(at, text[at - 1])
}

pub proof fn a_swap_changes_the_checksum(text: [u8], at: Int) {
  require is_in_alphabet(text), 0 < at < text.size, text[at - 1] != text[at]
  claim checksum(swapped(text, at)) != checksum(text)

  if at < text.size - 1 { a_swap_changes_the_checksum(text[..text.size - 1], at) }
}
