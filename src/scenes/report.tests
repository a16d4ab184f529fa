// What --report prints.
import server/scenarios { CommandResult, read_file, run_command, start_command, write_file }
import ../main { report_on, start_on_terminal, temp_files, times_asked, with_list, with_sample }
import ./texts {
  as_draft, comments_for, eight, five, five_rows, five_stamp, plain_stamp, pruned, saw_the_tag, six,
  tags_text,
}

test "--report prints what saving the text would page, and does nothing else" with scenarios {
  options = each("", "--resume pruned") + each("", " --sample misordered")
  target = each("", "-o new", "-o temp")
  with_list(six, () => {
    running = start_command(
      "EDITOR=close PAGER=saving-pager merges.txt --report {options} {target}",
      has_terminal: true,
    )

    expect running.wait_for_exit(1s) == 0 and times_asked(running) == 0
    expect ["closed", "paged", "new"].all(name => read_file(name) is none) and temp_files() == []
    expect read_file("merges.txt") == six and read_file("pruned") == pruned

    printed = run_command("merges.txt --report {options} {target}")
    expect start_on_terminal("EDITOR=quit merges.txt --yes {options}").exit_code() == 0
    expect printed.stdout == read_file("paged")
  })
}

test "--report can't be used with --print, or on another list's draft" with scenarios {
  options = each("--print", "--resume stale")
  with_list(five, () => {
    write_file("stale", as_draft(pruned))
    ended = run_command("merges.txt --report {options}")
    expect (ended.exit_code, ended.stdout) == (2, "")
  })
}

// ## The merges that go

test "--report says when another merge still makes a deleted one's token" with scenarios {
  expected = """
    5 merges: 1 deleted, 0 removed by the cascade, 4 kept in the same order.

    Deleted by you:
    # rank  left              right                 fired
         2  ab                c                         7  merge 3 still makes abc

    """

  list = "a b 9\nb c 8\nab c 7\na bc 6\nabc d 5\n"
  with_list(list, () => {
    expect report_on("0 a b 9\n1 b c 8\n3 a bc 6\n4 abc d 5\n")
      == CommandResult { stdout: expected }
  })
}

test "--report names each part that a removed merge lost" with scenarios {
  expected = """
    5 merges: 2 deleted, 2 removed by the cascade, 1 kept in the same order.

    Deleted by you:
    # rank  left              right                 fired
         0  a                 b                         9
         1  c                 d                         8

    Removed by the cascade:
    # rank  left              right                 fired
         2  ab                e                         7  built on ab from deleted merge 0
         3  abe               cd                        6  built on abe from removed merge 2 and cd from deleted merge 1

    """

  list = "a b 9\nc d 8\nab e 7\nabe cd 6\ne f 5\n"
  with_list(list, () => {
    expect report_on("4 e f 5\n2 ab e 7\n3 abe cd 6\n") == CommandResult { stdout: expected }
  })
}

test "a draft may have a byte order mark, mixed line endings and an old refusal" with scenarios {
  draft = "\u{feff}1 h e 80\r# mine\r0 ␣ t 90\r\n# REFUSED because of line 4.\n"
    + "2 ␣t he 70  # REFUSED because it's above merge 1\r#3 < p 60\r4 <p > 50"
  expected = """
    5 merges: 1 deleted, 1 removed by the cascade, 3 kept in a new order.

    Deleted by you:
    # rank  left              right                 fired
         3  <                 p                        60

    Removed by the cascade:
    # rank  left              right                 fired
         4  <p                >                        50  built on <p from deleted merge 3

    """

  with_list(five, () => {
    expect report_on(draft) == CommandResult { stdout: expected }
  })
}

// ## A draft that's refused

test "--report names a refused draft's first line at fault, and fails on a blank one"
    with scenarios {
  swapped = five_stamp + five_rows([0, 2, 1, 3, 4])
  (draft, message) = each(
    (
      swapped,
      "draft.txt:3: the line is refused because it's above merge 1, which makes its part he",
    ),
    ("# REFUSED because of line 4.\n{swapped}", "draft.txt:4: "),
    (" \n\n", "draft.txt is empty"),
  )

  with_list(five, () => {
    ended = report_on(draft)
    expect (ended.exit_code, ended.stdout) == (1, "")
    expect ended.stderr.starts_with("merge-review: {message}") and temp_files() == []
  })
}

test "--report names a changed line before a misplaced one" with scenarios {
  draft = "# REFUSED because of line 2.\n2 ␣t he 70\n0 ␣ t 90\n1 h e 81\n"
  with_list(five, () => {
    ended = report_on(draft)
    expect (ended.exit_code, ended.stdout) == (1, "") and ended.stderr.contains("draft.txt:4")
  })
}

// ## The sample

test "--report shows what a deletion does to the sample" with scenarios {
  draft = """
         0  ␣                 t                        90  # used 4, as in ␣the
         2  ␣t                he                       70  # used 3, as in ␣the
         4  <p                >                        50  # unused

    """

  expected = """
    5 merges: 2 deleted, 2 removed by the cascade, 1 kept in the same order.
    Tokens in the sample: 21 before, 28 after (+33.3%).

    Deleted by you:
    # rank  left              right                 fired
         1  h                 e                        80
         3  <                 p                        60

    Removed by the cascade:
    # rank  left              right                 fired
         2  ␣t                he                       70  built on he from deleted merge 1
         4  <p                >                        50  built on <p from deleted merge 3

    Words that split differently (3 of 3):
            2×  ␣the  ->  ␣t h e
            1×  ␣the n  ->  ␣t h e n
            1×  he  ->  h e

    """

  with_sample(five, saw_the_tag, () => {
    expect report_on("{plain_stamp(five)}\n{draft}", "--sample a.txt")
      == CommandResult { stdout: expected }
  })
}

test "--report shows what a reordering does to the sample" with scenarios {
  draft = """
         2  n                 g                        30
         0  i                 n                        90
         1  in                g                        70
         3  ␣                 s                        20

    """

  expected = """
    4 merges: 0 deleted, 0 removed by the cascade, 4 kept in a new order.
    Tokens in the sample: 18 before, 20 after (+11.1%).

    Kept, but no longer used:
    # rank  left              right                 fired
         1  in                g                        70  was used 2

    Words that split differently (1 of 1):
            2×  ␣s ing  ->  ␣s i ng

    """

  list = "i n 90\nin g 70\nn g 30\nĠ s 20\n"
  with_sample(list, "in a song we sing and sing\n", () => {
    expect report_on("{plain_stamp(list)}\n{draft}", "--sample a.txt")
      == CommandResult { stdout: expected }
  })
}

test "--report shows a reordering that saves tokens" with scenarios {
  draft = """
         1  a                 b                         8  # unused
         0  b                 c                         9  # used 4, as in ␣abc
         2  c                 d                         7  # unused
         3  ab                cd                        6  # unused
         4  a                 bc                        5  # used 3, as in ␣abc
         5  ab                c                         4  # unused

    """

  expected = """
    6 merges: 0 deleted, 0 removed by the cascade, 6 kept in a new order.
    Tokens in the sample: 11 before, 9 after (-18.2%).

    Kept, but no longer used:
    # rank  left              right                 fired
         4  a                 bc                        5  was used 3

    Words that split differently (2 of 2):
            1×  ␣ abc d  ->  ␣ abcd
            1×  abc d  ->  abcd

    """

  list = "b c 9\na b 8\nc d 7\nab cd 6\na bc 5\nab c 4\n"
  with_sample(list, "abcd abc abcd bcd\n", () => {
    expect report_on("{plain_stamp(list)}\n{draft}", "--sample a.txt")
      == CommandResult { stdout: expected }
  })
}

test "--report shows only the 20 words that gain or lose most" with scenarios {
  endings = "zyxwvutsrqponmlkjihgfedc".char_list().map(letter => "ab{letter}\n").join("")
  text = "ab\n".repeat(1200) + endings + "abab\nabz\n"
  expected = """
    1 merge: 1 deleted, 0 removed by the cascade, 0 kept in the same order.
    Tokens in the sample: 2,478 before, 3,705 after (+49.5%).

    Deleted by you:
    # rank  left              right                 fired
         0  a                 b                         9

    Words that split differently (20 of 26):
        1,200×  ab  ->  a b
            1×  ab ab  ->  a b a b
            2×  ab z  ->  a b z
            1×  ab c  ->  a b c
            1×  ab d  ->  a b d
            1×  ab e  ->  a b e
            1×  ab f  ->  a b f
            1×  ab g  ->  a b g
            1×  ab h  ->  a b h
            1×  ab i  ->  a b i
            1×  ab j  ->  a b j
            1×  ab k  ->  a b k
            1×  ab l  ->  a b l
            1×  ab m  ->  a b m
            1×  ab n  ->  a b n
            1×  ab o  ->  a b o
            1×  ab p  ->  a b p
            1×  ab q  ->  a b q
            1×  ab r  ->  a b r
            1×  ab s  ->  a b s

    """

  list = "a b 9\n"
  with_sample(list, text, () => {
    expect report_on("{plain_stamp(list)}\n", "--sample a.txt")
      == CommandResult { stdout: expected }
  })
}

// ## With --only

test "with --only, the report counts the whole list" with scenarios {
  expected = """
    8 merges: 1 deleted, 1 removed by the cascade, 6 kept in the same order.

    Deleted by you:
    # rank  left              right                 fired
         1  <                 p                        85

    Removed by the cascade:
    # rank  left              right                 fired
         5  <p                >                        50  built on <p from deleted merge 1

    """

  with_list(eight, () => {
    expect report_on(tags_text([4, 5, 7]), "--only '<'") == CommandResult { stdout: expected }
    expect run_command("merges.txt --only '<' --report").stdout
      == "8 merges: 0 deleted, 0 removed by the cascade, 8 kept in the same order.\n"
  })
}

test "with --only, a text of just comments deletes the merges that match" with scenarios {
  expected = """
    5 merges: 2 deleted, 0 removed by the cascade, 3 kept in the same order.

    Deleted by you:
    # rank  left              right                 fired
         1  h                 e                        80
         2  ␣t                he                       70

    """

  with_list(five, () => {
    expect report_on("# None of these are wanted.\n", "--only h")
      == CommandResult { stdout: expected }
  })
}

test "with --only, --report names a line that's above a hidden part" with scenarios {
  draft = "# Only merges with the or p are shown.\n3 ␣t he 70\n1 < p 85\n"
  with_list("Ġ t 90\n< p 85\nh e 80\nĠt he 70\n", () => {
    ended = report_on(draft, "--only p --only the")
    expect (ended.exit_code, ended.stdout) == (1, "") and ended.stderr.contains("draft.txt:2")
  })
}

test "with --only, the sample is tried on the whole list in its new order" with scenarios {
  draft = comments_for("c19f8a54db4207db", "a")
    + "     2  c                 a                         7\n"
    + "     0  a                 b                         9\n"
  expected = """
    3 merges: 0 deleted, 0 removed by the cascade, 3 kept in a new order.
    Tokens in the sample: 6 before, 6 after (+0.0%).

    Kept, but no longer used:
    # rank  left              right                 fired
         0  a                 b                         9  was used 1

    Words that split differently (2 of 2):
            1×  ␣ bc a  ->  ␣ b ca
            1×  ab c  ->  a bc

    """

  with_sample("a b 9\nb c 8\nc a 7\n", "abc bca\n", () => {
    expect report_on(draft, "--only a --sample a.txt") == CommandResult { stdout: expected }
  })
}

test "with --only, a deleted line's place isn't shared out" with scenarios {
  draft = comments_for("53d3f3dc5c6cb8c7", "a")
    + "     3  c                 a                         6\n"
    + "     2  a                 b                         7\n"
  expected = """
    4 merges: 1 deleted, 0 removed by the cascade, 3 kept in a new order.
    Tokens in the sample: 9 before, 9 after (+0.0%).

    Deleted by you:
    # rank  left              right                 fired
         0  a                 x                         9

    Kept, but no longer used:
    # rank  left              right                 fired
         2  a                 b                         7  was used 1

    Words that split differently (1 of 1):
            1×  ␣ c ab  ->  ␣ ca b

    """

  with_sample("a x 9\nb c 8\na b 7\nc a 6\n", "abc bca cab\n", () => {
    expect report_on(draft, "--only a --sample a.txt") == CommandResult { stdout: expected }
  })
}
