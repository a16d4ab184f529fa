// Asks whether to write the list, once the user has seen its report.
import io
import printf
import system

pub type Answer = yes | edit_again | no

pub fn can_ask() -> Bool {
  claim result
    or Terminal.is_terminal(:input) returned false
    or Terminal.is_terminal(:error) returned false

  Terminal.is_terminal(:input) and Terminal.is_terminal(:error)
}

table answer_in(lower_case_line: [u8]) -> Answer? {
  "y" or "yes"  => :yes
  "e" or "edit" => :edit_again
  "n" or "no"   => :no
  else          => none
}

// A terminal that has ended or failed can't give a yes, so that counts as no. `replaces_other`
// says that the target holds something other than the list that was read.
pub fn ask(count: Size, target: Path, replaces_other: Bool) -> Answer {
  claim if result is :yes {
    last io.read_stdin_line returned some(typed)
      and (typed.lower_ascii() == "y" or typed.lower_ascii() == "yes")
  }

  amount = count.with_noun("merge", "merges")
  name = printf.replace_control_chars(target.display())
  proposal = if replaces_other {
    "{name} already exists. Replace it with {amount}?"
  } else {
    "Write {amount} to {name}?"
  }

  loop {
    :done = Stderr.write("{proposal} [y]es, [e]dit again, [n]o: ") else return :no
    line = (io.read_stdin_line(system.no_limit) catch _ { none }) else {
      io.print_error("")  // No Enter has ended the question's line.
      return :no
    }

    if answer_in(line.lower_ascii()) is some(answer) { return answer }
  }
}
