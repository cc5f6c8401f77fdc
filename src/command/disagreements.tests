// What happens if the old module fails or gives another answer. `answer_next` stands in for those
// calls, and the real Python answers the rest.
import glue
import system { FakeEnv, FakeLog, FakeStdout }
import ../helpers { empty_code }
import ../main { run_on }
import ../old_module { OldBuild, OldModule }
import ../seasons { released }

with Env = FakeEnv.new(), Log = FakeLog.new(), Stdout, Console = FakeStdout.new()

test "nothing is printed if the old module disagrees about the given code" {
  OldModule.decode.answer_next(OldBuild { season: 2, ranks: Map() })
  expect run_on("3N") == 3 and Stdout.out.is_empty()
  expect Log.lines == ["sharecode: the old module reads 3N as another build"]
}

test "nothing is printed if the old module disagrees about the new code" {
  OldModule.encode.answer_next("3N")
  OldModule.encode.answer_next("67H")
  expect run_on("3N") == 3 and Stdout.out.is_empty()
  expect Log.lines == ["sharecode: the old module writes {empty_code(released.size)} as 67H"]
}

test "nothing is printed if the old module disagrees about a restored build's code" {
  OldModule.encode.answer_next("3N")
  OldModule.encode.answer_next("67H")
  expect run_on("3N", ["--restore"]) == 3 and Stdout.out.is_empty()
}

test "nothing is printed if the old module fails at any of its four calls" {
  failure = glue.LibraryError { message: "KeyError: 4" }
  failing_call = each(0..4)
  if failing_call >= 2 {
    OldModule.decode.answer_next(OldBuild { season: 1, ranks: Map() })
    OldModule.encode.answer_next("3N")
  }

  if failing_call % 2 == 0 {
    OldModule.decode.answer_next(failure)
  } else {
    OldModule.encode.answer_next(failure)
  }

  code = if failing_call < 2 { "3N" } else { empty_code(released.size) }
  expect run_on("3N") == 3 and Stdout.out.is_empty()
  expect Log.lines == ["sharecode: the old module refuses {code}: KeyError: 4"]
}
