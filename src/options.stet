// The command line. The comments on Options are the text of --help.
import cli

// Opens a tokenizer's merge list in your editor, to prune and reorder it. Merges that were built on
// a deleted one are removed too.
pub data Options {
  list: cli.File,
  out: cli.File?,           // write the new list to FILE, and leave LIST as it is
  resume: cli.File?,        // start from the text in FILE, which an unfinished run left
  samples: List<cli.File>,  // try the list on the text in FILE, and show what the edit does to it
  only: List<cli.AnyText>,  // show only the merges whose token contains TEXT
  print: Bool,              // print the text to edit, and change nothing
  report: Bool,             // print the report that the text would get as it is, and change nothing
  yes: Bool,                // write the new list after the report, without asking
} where not (print and report), "--print and --report can't be used together"

pub Options is cli.Cli {
  list as "LIST",
  out as "-o --out FILE",
  resume as "--resume FILE",
  samples as "--sample FILE",
  only as "--only TEXT"
}
