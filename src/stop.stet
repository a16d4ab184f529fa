// Why a run ended without doing its job.
pub data Stop {
  exit_code: u8,
  message: Text,
  left_file: Path? = none,  // The file that a failing editor left, which isn't a draft yet.
  draft: Path? = none,      // The file to offer for --resume.
}

pub fn cannot_start(message: Str) -> Stop { Stop { exit_code: 2, message } }

pub fn not_saved(message: Str) -> Stop { Stop { exit_code: 1, message } }
