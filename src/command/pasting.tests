// Codes in any case, and with spaces and dashes.
import random
import system { FakeEnv, FakeLog, FakeStdout }
import ../codes
import ../helpers { first_four_seasons, random_build, random_paste }
import ../main { report_for, run_on }
import ../old_module { OldModule }
import ../pasted { accept, tidy }
import ../seasons { released }

with Env = FakeEnv.new(), Log = FakeLog.new(), Stdout, Console = FakeStdout.new()

const doubtful_gap =
  "sharecode: a space or a dash may be a typo, so check for a missing character, "
    + "and give the code without spaces or dashes"

fn expect_doubtful_gap(code: Str, options: [Text]) {
  expect run_on(code, options) == 1 and Stdout.out.is_empty() and Log.lines == [doubtful_gap]
}

// Tries each of a code's characters in place of each space and dash.
fn could_be_a_longer_code(pasted: Str) -> Bool {
  for at, gap in pasted.bytes {
    if gap is not (' ' | '-') { continue }
    for character in "23456789ABCDEFGHJKMNPQRSTUVWXYZ".chars {
      filled = "{pasted[..at]}{character}{pasted[at + 1..]}"
      _ = codes.decode(released, tidy(filled)) catch _ { continue }
      return true
    }
  }

  false
}

// The whole reports in this folder include those of these plain codes.
test "a pasted code gets the plain one's report, unless a season after 4 makes a gap doubtful" {
  (pasted, code, options): (Str, Str, List<Text>) = each(
    ("5hm4yr", "5HM4YR", []),
    ("5HM4YR ", "5HM4YR", []),
    ("5h-m4yr", "5HM4YR", []),
    ("-5hmg4yr-", "5HMG4YR", []),
    ("5h-mg4 yr", "5HMG4YR", []),
    ("dbvy-vpc9-y6q9-me", "DBVYVPC9Y6Q9ME", []),
    ("66CMC-MDW44", "66CMCMDW44", ["--restore"]),
    (" 9vks - Dnk ", "9VKSDNK", ["--keep", "tracking"]),
  )

  expect accept(first_four_seasons, pasted) == code
  is_doubtful = could_be_a_longer_code(pasted)
  expect released.size > 4 or not is_doubtful
  if is_doubtful {
    expect_doubtful_gap(pasted, options)
  } else {
    expect report_for(pasted, options) == report_for(code, options)
  }
}

test "any code gets the same report however it's pasted, unless a gap could be a character" (
  seed: u64,
) {
  var rng = random.new(seed)
  code = codes.encode(random_build(released[rng.below(released.size)], edit rng))
  pasted = random_paste(code, edit rng)

  // After `--`, a code that starts with a dash isn't taken for an option.
  if could_be_a_longer_code(pasted) {
    expect_doubtful_gap("--", [pasted])
  } else {
    expect report_for("--", [pasted]) == report_for(code)
    expect report_for("--restore", ["--", pasted]) == report_for(code, ["--restore"])
  }
}

// These could be 5HMG4YR and 4672 as well as 5HM4YR and 467.
test "a space or a dash that could stand for a character is refused, before any name is looked up" {
  code =
    each("5HM-4YR", "5HM 4YR", " 5hm 4yr", "5hm - 4yr", "5hm-4yr", "-5hm4yr-", "467 ", " 5h-m4yr")
  expect_doubtful_gap(code, each([], ["--keep", "Nothing"]))
  expect OldModule.decode never called
}

test "no other character is skipped, or read as a code's" {
  // Beyond ASCII, these look like spaces and dashes, or are S and K in another case.
  stray = each(
    "0",
    "1",
    "i",
    "I",
    "l",
    "L",
    "o",
    "O",
    "\t",
    "\n",
    "\r",
    "_",
    ".",
    "é",
    "\u{a0}",
    "\u{200b}",
    "\u{2010}",
    "\u{2013}",
    "\u{2212}",
    "ß",
    "ſ",
    "\u{212a}",
  )

  expect run_on(each("{stray}9vksdnk", "9vk{stray}dnk", "9vksdnk{stray}", " {stray}")) == 1
  expect Stdout.out.is_empty()
  expect Log.lines
    == ["sharecode: a code has only the digits 2 to 9, and letters other than I, L and O"]
}

test "an argument that looks like an option isn't read as a code" {
  expect run_on(each("--5hm4yr", "-dbvy-vpc9-y6q9-me", "---")) == 2 and Stdout.out.is_empty()
}

test "a name can be in any case" {
  expect report_for("9VKSDNK", ["--keep", "tracking"])
    == report_for("9VKSDNK", ["--keep", "Tracking"])
}

test "a name keeps its spaces and dashes" {
  name = each("Ice-Armor", "IceArmor", " Ice Armor")
  expect run_on("372k-6wf9", ["--keep", name]) == 2 and Stdout.out.is_empty()
  expect Log.lines == ["sharecode: this build has no skill called \"{name}\""]
}
