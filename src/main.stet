// sharecode CODE [--restore] [--keep NAME]...
//
// Reads a share code against its own season's tree, and carries its build into the current one.
must only panic explicitly

import cli
import io
import system
import ./build { Build }
import ./codes { NotABuild, code_of }
import ./cross_check { Disagreement, confirm }
import ./digits { Misspelling }
import ./migration { Migration }
import ./pasted { DoubtfulGap, accept, plain }
import ./plan { Plan }
import ./report { report }
import ./restore { CannotKeep }
import ./seasons { Seasons, released }

// Carries a character build into the current season, and explains what no longer fits.
data Options {
  code: Text,        // a share code from any season
  restore: Bool,     // spend the refund on the prerequisites that win lost skills back
  keep: List<Text>,  // restore, and put this skill first
}

Options is cli.Cli { code as "CODE", keep as "--keep NAME" }

fn Options.plan(self) -> Plan {
  // The claims of `main` use this too, so they couldn't catch a mistake in it.
  claim (result is :carry) == (not @restore and @keep.size == 0)
  claim if result is :restore(names) { names == @keep }

  if @restore or not @keep.is_empty() { :restore(@keep) } else { :carry }
}

// Apart from the help, only `run` prints, so no later feature can get around its claims.
claim never uses Stdout except [run, cli.read, cli.report]

fn run(seasons: Seasons, code: Str, plan: Plan) {
  // **All that's printed is a report whose two codes the old module has confirmed.**
  claim never uses Stdout except [io.write_stdout]
  claim before io.write_stdout(text) {
    any report(_, _) returned written { text == written }
  }

  claim before report(migration, new_code) {
    confirm(code, migration.original) returned _ and confirm(new_code, migration.carried) returned _
  }

  // **Every build's code gets one report,** unless the old module objects, the output fails or a
  // named skill can't be kept.
  claim every build: Build {
    if seasons.has(build.tree) and code == code_of(build) {
      confirm(code, build) called
        and (succeeds
          or confirm failed _
          or io.write_stdout failed _
          or (plan.names_a_skill() and fails CannotKeep))
    }
  }

  claim if succeeds { io.write_stdout returned _ }
  claim io.write_stdout.calls.size <= 1

  // The report is about this code's build, and the new code holds what's carried into the last
  // season.
  claim before report(migration, new_code) {
    seasons.has(migration.original.tree)
      and code == code_of(migration.original)
      and new_code == code_of(migration.carried)
      and migration.carried.tree == seasons[seasons.size - 1]
      and migration.plan == plan
      and migration.carried == plan.apply(migration.original, migration.carried.tree)
  }

  original = codes.decode(seasons, code)
  confirm(code, original)
  migration = Migration(original, seasons[seasons.size - 1], plan)
  new_code = codes.encode(migration.carried)
  confirm(new_code, migration.carried)
  io.write_stdout(report(migration, new_code))
}

table describe_misspelling(misspelling: Misspelling) -> Str {
  :bad_character => "a code has only the digits 2 to 9, and letters other than I, L and O"
  :too_short     => "a code has at least two characters"
  :bad_check     => "the check character doesn't match, so look for a typo"
  :leading_zero  => "no code starts with 2"
}

fn describe_number(problem: NotABuild) -> Text {
  match problem {
    :unknown_season(season) =>
      "the code is for season {season}, but only seasons 1 to {released.size} are known"
    :too_many_choices(season) => "the code has more choices than season {season}'s tree offers"
  }
}

const doubtful_gap_advice = "a space or a dash may be a typo, so check for a missing character, "
  + "and give the code without spaces or dashes"

fn describe_disagreement(disagreement: Disagreement) -> Text {
  match disagreement {
    :refused(code, message) => "the old module refuses {code}: {message}"
    :other_build(code) => "the old module reads {code} as another build"
    :other_code(code, old_code) => "the old module writes {code} as {old_code}"
  }
}

fn complain(exit_code: u8, message: Str) -> u8 {
  io.report(exit_code, "sharecode: {system.unquoted_line(message)}")
}

fn refuse_name(problem: CannotKeep) -> u8 {
  match problem {
    :not_in_build(name) => complain(2, "this build has no skill called \"{name}\"")
    :removed(name) => complain(5, "can't keep \"{name}\", since it's no longer in the tree")
    :does_not_fit(name) =>
      complain(5, "can't keep \"{name}\", since the tree's rules and the points left allow no rank")
  }
}

fn main() -> u8 {
  // Just an accepted code is run, once, in capitals and without its spaces and dashes. So the
  // report can't depend on how it was pasted. The exit code is 0 just if that run succeeds.
  claim before run(seasons, code, plan) {
    seasons == released and any cli.read<Options>(_, _, _, _, _) returned options {
      accept(released, options.code) returned _
        and code == plain(options.code)
        and plan == options.plan()
    }
  }

  claim cli.read called and run.calls.size <= 1
  claim after cli.read<Options>(_, _, _, _, _) returned options {
    accept(released, options.code) called
  }

  claim after accept(_, _) returned _ { run called }
  claim if accept failed _ or run failed _ { result != 0 }
  claim if run returned _ { result == 0 }

  options = cli.read<Options>("sharecode") catch e { return cli.report(e) }
  run(released, accept(released, options.code), options.plan()) catch e {
    return match e {
      Misspelling(misspelling) => complain(1, describe_misspelling(misspelling))
      NotABuild(problem) => complain(1, describe_number(problem))
      DoubtfulGap(_) => complain(1, doubtful_gap_advice)
      CannotKeep(problem) => refuse_name(problem)
      Disagreement(disagreement) => complain(3, describe_disagreement(disagreement))
      io.Error(error) => complain(4, "the output is incomplete: {error}")
    }
  }

  0
}
