// These tests run the real main on a simulated machine.
import server/scenarios { CommandResult, run_command, write_file }

const sample = "#version: 0.2\nĠ t 90\nh e 80\nĠt he 70\n< p 60\n<p > 50\nĠ <p> 40\n"

fn with_tool(scene: fn()) {
  scenarios.run(main, autostart: false, files: [("merges.txt", sample)], scene)
}

test "--print shows the text to edit" with scenarios {
  with_tool(() => {
    printed = run_command("merges.txt --print")
    expect printed.exit_code == 0
    expect printed.stdout.ends_with("\n     5  ␣                 <p>                      40\n")
  })
}

test "a list that's missing or invalid is refused" with scenarios {
  with_tool(() => {
    expect run_command("absent")
      == CommandResult { exit_code: 2, stderr: "merge-review: absent: no such file or folder\n" }
    write_file("bad", "a b 2\nb ba 1\n")
    expect run_command("bad") == CommandResult {
      exit_code: 2,
      stderr: "merge-review: bad:2: no earlier merge makes the part ba\n",
    }
  })
}
