// What --sample adds to the text and the report.
import server/scenarios { CommandResult, read_file, run_command, write_file }
import ../main { answer, go_back, start_on_terminal, with_list, with_sample }
import ./texts {
  commenting, five, five_printed, five_rows, five_stamp, help, plain_stamp, saw_the_tag,
}

// `five_printed`, or part of it, with the comments that `saw_the_tag` gives.
fn with_uses(text: Str) -> Text {
  text
    .replace(" 90\n", " 90  # used 4, as in ␣the\n")
    .replace(" 80\n", " 80  # used 4, as in ␣the\n")
    .replace(" 70\n", " 70  # used 3, as in ␣the\n")
    .replace(" 60\n", " 60  # unused\n")
    .replace(" 50\n", " 50  # unused\n")
}

// The lines below the help.
fn rows_in(printed: Str) -> List<Str> {
  (printed.cut_text(help).1 else panic("there's no help")).lines()
}

test "with a sample, each merge's line says how it's used" with scenarios {
  with_sample(five, saw_the_tag, () => {
    expect run_command("merges.txt --sample a.txt --print")
      == CommandResult { stdout: with_uses(five_printed) }
    expect run_command("EDITOR=copy:opened merges.txt --sample a.txt -o new").exit_code == 0
    expect read_file("opened") == with_uses(five_printed) and read_file("new") == five
  })
}

test "each file of the sample is split into words by itself" with scenarios {
  list = "' s\n' S\nĠ Ġ\nĊ Ċ\nĠ a\na 1\nÃ ©\nf Ã©\nÂ ²\n1 Â²\nx y\n- -\n-- -\n"
  with_list(list, () => {
    write_file("a.txt", "it's IT'S   a1 café\n\n\na 1² ----- x")
    write_file("b.txt", "y\n\n")
    printed = run_command("merges.txt --sample a.txt --sample b.txt --print")
    expect printed.exit_code == 0 and printed.stdout.starts_with("{plain_stamp(list)}\n{help}")
    expect rows_in(printed.stdout) == [
      "     0  '                 s                         -  # used 1, as in 's",
      "     1  '                 S                         -  # unused",
      "     2  ␣                 ␣                         -  # used 1, as in ␣␣",
      `     3  \n                \n                        -  # used 2, as in \n\n`,
      "     4  ␣                 a                         -  # used 1, as in ␣a",
      "     5  a                 1                         -  # unused",
      `     6  \xc3              \xa9                      -  # used 1, as in ␣café`,
      "     7  f                 é                         -  # used 1, as in ␣café",
      `     8  \xc2              \xb2                      -  # used 1, as in ␣1²`,
      "     9  1                 ²                         -  # used 1, as in ␣1²",
      "    10  x                 y                         -  # unused",
      "    11  -                 -                         -  # used 2, as in ␣-----",
      "    12  --                -                         -  # used 1, as in ␣-----",
    ]
  })
}

test "a comment's word is cut to 40 characters" with scenarios {
  list = "= = 9\nÃ © 8\n- - 7\n"
  with_list(list, () => {
    write_file("a.txt", "{"=".repeat(41)}\n{"é".repeat(40)}\nx {"-".repeat(60)}\n")
    printed = run_command("merges.txt --sample a.txt --print")
    expect printed.exit_code == 0 and printed.stdout.starts_with("{plain_stamp(list)}\n{help}")
    expect rows_in(printed.stdout) == [
      "     0  =                 =                         9  # used 20, as in {"=".repeat(40)}…",
      `     1  \xc3              \xa9                      8  # used 40, as in ` + "é".repeat(40),
      "     2  -                 -                         7  # used 30, as in ␣{"-".repeat(39)}…",
    ]
  })
}

test "a line that's joined onto a comment counts as deleted" with scenarios {
  with_sample(five, saw_the_tag, () => {
    write_file("joined", with_uses(five_printed).replace("unused\n     4", "unused 4"))
    expect run_command("EDITOR=type:joined merges.txt --sample a.txt").exit_code == 0
    expect read_file("merges.txt") == five.replace("<p > 50\n", "")
  })
}

test "an empty sample uses no merge, and a file that's named twice counts twice" with scenarios {
  with_sample(five, saw_the_tag, () => {
    expect run_command("merges.txt --sample empty --print").stdout.count("  # unused\n") == 5
    write_file("many", "he,".repeat(600))
    expect run_command("merges.txt --sample many --sample many --print").stdout
      .contains(" 80  # used 1,200, as in he\n")
  })
}

test "a sample that can't be read is refused before the editor opens" with scenarios {
  name = each("gone.txt", "temp")
  options = each("--print", "", "--resume pruned")
  with_sample(five, saw_the_tag, () => {
    ended = run_command("EDITOR=close merges.txt --sample a.txt --sample {name} {options}")
    expect (ended.exit_code, ended.stdout) == (2, "") and ended.stderr.contains(name)
    expect read_file("closed") is none
  })
}

test "a draft opens as it was saved, and `e` brings a line back with its comment" with scenarios {
  draft = five_stamp + help + five_rows([0, 2, 3, 4])
  with_sample(five, saw_the_tag, () => {
    write_file("draft", draft)
    running = start_on_terminal("EDITOR=copy:opened merges.txt --resume draft --sample a.txt")
    expect read_file("opened") == draft

    scenarios.remove_file("a.txt")  // It isn't read again.
    answer(running, "e")
    expect read_file("opened") == commenting([1]).replace(" 80\n", " 80  # used 4, as in ␣the\n")
  })
}

test "the same edit writes the same bytes with a sample or without" with scenarios {
  deleted = each(0..32)
  text = commenting([0, 1, 2, 3, 4].filter(rank => (deleted >> rank) & 1 == 1))
  with_sample(five, saw_the_tag, () => {
    write_file("plain", text)
    write_file("informed", with_uses(text))
    expect run_command("EDITOR=type:plain merges.txt -o without").exit_code == 0
    expect run_command("EDITOR=type:informed merges.txt --sample a.txt -o with").exit_code == 0
    expect read_file("with") == read_file("without")
  })
}

fn totals_in(report: Str?) -> Text { (report else panic("there was no report")).lines()[1] }

test "each report counts the sample's tokens afresh, and its after is the new list's before"
    with scenarios {
  with_sample(five, saw_the_tag, () => {
    write_file("next", commenting([1, 3]))
    running = start_on_terminal("EDITOR=type:next merges.txt --sample a.txt")
    expect totals_in(read_file("paged")) == "Tokens in the sample: 21 before, 28 after (+33.3%)."
    go_back(running, commenting([2]))
    expect totals_in(read_file("paged")) == "Tokens in the sample: 21 before, 24 after (+14.3%)."
    answer(running, "y")
    expect totals_in(run_command("EDITOR=quit merges.txt --sample a.txt").stdout)
      == "Tokens in the sample: 24 before, 24 after (+0.0%)."
    expect totals_in(run_command("EDITOR=quit merges.txt --sample empty").stdout)
      == "Tokens in the sample: 0 before, 0 after (+0.0%)."
  })
}
