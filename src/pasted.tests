test tidy {
  "dbvy-vpc9-y6q9-me" => "DBVYVPC9Y6Q9ME"
  " 9vks - Dnk "      => "9VKSDNK"
  "--6--7  h--"       => "67H"
  " - "               => ""
  ""                  => ""
  "`az\{_\t01ilo"     => "`AZ\{_\t01ILO"
  "é-ß ſ–"            => "éßſ–"  // Unicode would make S of ß and ſ, and the last is an en dash.
}

test "any text is tidied as the ticket says" (text: Text) {
  expect tidy(text) == text.replace(" ", "").replace("-", "").upper_ascii()
}
