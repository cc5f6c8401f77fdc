// The studio's old encoder and decoder. old_module.py answers the port.
import glue

// A build as the old module has it. `ranks` goes by the skills' ids, and has only those taken.
pub data OldBuild { season: Int, ranks: Map<Text, Int> }

pub port OldModule {
  decode(code: Str) readonly -> OldBuild fails glue.LibraryError
  encode(build: OldBuild) readonly -> Text fails glue.LibraryError
}
