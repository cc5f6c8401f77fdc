import ./seasons { released }

test tidy {
  "dbvy-vpc9-y6q9-me" => "DBVYVPC9Y6Q9ME"
  " 9vks - Dnk "      => "9VKSDNK"
  "--6--7  h--"       => "67H"
  " - "               => ""
  ""                  => ""
  "`az\{_\t01ilo"     => "`AZ\{_\t01ILO"
  "é-ß ſ–"            => "éßſ–"  // Unicode would make S of ß and ſ, and the last is an en dash.
}

test "any text is tidied as the ticket says" (text: Text) {
  var expected = ""
  for character in text.chars {
    match character {
      ' ' | '-' => {}
      'a'..='z' => expected.push_char(Char(u8(Int(character) - 32)))
      else => expected.push_char(character)
    }
  }

  expect tidy(text) == expected
}

// It's a missing character, which the format can't always catch, as NOTES.md says.
test "a space or a dash in a character's place can give another build" {
  expect decode(released, tidy("5HMG4YR")).tree.season == 3
  expect decode(released, tidy(each("5HM-4YR", "5HM 4YR"))).tree.season == 1
}
