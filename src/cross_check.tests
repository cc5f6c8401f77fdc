// These call the real Python, except where `answer_next` stands in for it.
import big { Nat }
import glue
import random
import ./codes
import ./digits
import ./helpers { random_build }
import ./seasons { released }

test "the old module agrees about any build's code" (seed: u64) {
  var rng = random.new(seed)
  for tree in released {
    build = random_build(tree, edit rng)
    expect confirm(codes.encode(build), build) succeeds
  }
}

// Expects both decoders to give the same build, or to refuse the code for the same reason.
fn expect_same_verdict(code: Str) {
  build = codes.decode(released, code) catch e {
    message = match e {
      digits.Misspelling(:bad_character) => "bad character"
      digits.Misspelling(:too_short) => "too short"
      digits.Misspelling(:bad_check) => "bad check character"
      digits.Misspelling(:leading_zero) => "leading zero"
      codes.NotABuild(:unknown_season(_)) => "unknown season"
      codes.NotABuild(:too_many_choices(_)) => "too many choices"
    }

    expect OldModule.decode(code) fails glue.LibraryError { message: "CodeError: {message}" }
    return
  }

  expect confirm(code, build) succeeds
}

type FewBytes = List<u8> where it.size <= 10
type NearbySeason = Int where 0 <= it <= 5

test "the two decoders agree about any number" (choices: FewBytes, season: NearbySeason) {
  expect_same_verdict(digits.write(digits.with_digit(Nat.from_bytes(choices), 64, season)))
}

test "the two decoders agree about any text" (text: Text) { expect_same_verdict(text) }

test "the two decoders agree about every text of up to three characters" {
  characters = [""] + "023456789ABCDEFGHJKMNPQRSTUVWXYZa".char_list().map(c => "{c}")
  for first in characters {
    for second in characters {
      for third in characters { expect_same_verdict("{first}{second}{third}") }
    }
  }
}

test "a code that isn't the build's is caught" {
  vigor = codes.decode(released, "67H")
  expect confirm("3N", vigor) fails Disagreement.other_build("3N")
  expect confirm("6C", codes.decode(released, "3N")) fails Disagreement.other_build("6C")
  expect confirm("67J", vigor) fails Disagreement.refused("67J", "CodeError: bad check character")
}

test "an old encoder that writes another code is caught" {
  OldModule.encode.answer_next("3N")
  expect confirm("67H", codes.decode(released, "67H")) fails Disagreement.other_code("67H", "3N")
}
