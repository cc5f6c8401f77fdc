import random
import ./helpers { first_four_seasons, random_build, random_paste }
import ./seasons { released }

test tidy {
  "dbvy-vpc9-y6q9-me" => "DBVYVPC9Y6Q9ME"
  " 9vks - Dnk "      => "9VKSDNK"
  "--6--7  h--"       => "67H"
  " - "               => ""
  ""                  => ""
  "`az\{_\t01ilo"     => "`AZ\{_\t01ILO"
  "é-ß ſ–"            => "éßſ–"  // Unicode would make S of ß and ſ, and the last is an en dash.
}

test "tidying only drops spaces and dashes, and makes capitals of a to z" (text: Text) {
  var expected = ""
  for character in text.chars {
    match character {
      ' ' | '-' => {}
      'a'..='z' => expected.push_char(Char(u8(Int(character) - 32)))
      else => expected.push_char(character)
    }
  }

  expect tidy(text) == expected
}

test "no one character of an accepted code can be replaced to give another" (seed: u64) {
  var rng = random.new(seed)
  code = codes.encode(random_build(released[rng.below(released.size)], edit rng))
  for good in [copy code, random_paste(code, edit rng)] {
    _ = accept(released, good) catch _ { continue }
    for at in 0..good.size {
      for typo in " -23456789ABCDEFGHJKMNPQRSTUVWXYZ".chars {
        other = accept(released, "{good[..at]}{typo}{good[at + 1..]}") catch _ { continue }
        expect other == code
      }
    }
  }
}

// 5HM4YR is from season 1, and 5HMG4YR from season 3.
test "a gap is only doubted for the code of a known season" {
  expect accept(copy released[..2], "5HM-4YR") == "5HM4YR"
  expect accept(copy released[..3], "5HM-4YR") fails DoubtfulGap {}
}

// The format can't prevent this, as README.md says.
test "a stray 2 at the end can give another code, even after a space" {
  expect accept(released, "467") == "467"
  expect accept(first_four_seasons, "467 2") == "4672"
}
