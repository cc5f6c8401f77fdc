// test/old_module.py works this one out by hand.
expect write(Nat.from_u64(129)) == "67H"
expect read("67H") == Nat.from_u64(129)

test "each kind of misspelling is told apart" {
  expect read(each("67h", "6 7H", "O7H", "67H\n", "6é")) fails :bad_character
  expect read(each("", "6")) fails :too_short
  expect read("67J") fails :bad_check
  expect read("267{Char(check_character("267"))}") fails :leading_zero
}

test "a number of any size reads back" (bytes: List<u8>) {
  number = Nat.from_bytes(bytes).add(Nat.from_u64(1))
  expect read(write(number)) == number
}

test "swapping two neighbors is noticed" (bytes: List<u8>) {
  text = write(Nat.from_bytes(bytes).add(Nat.from_u64(1)))
  for at in 1..text.size {
    if text[at - 1] == text[at] { continue }
    var swapped = copy text.bytes
    swapped.swap(at - 1, at)
    expect read(swapped.utf8_lossy()) fails :bad_check
  }
}
