// Why a run ended without doing its job.
pub data Stop {
  exit_code: u8,
  message: Text,
  draft: Path? = none,        // The file that holds the user's unsaved work.
  is_declined: Bool = false,  // The user said no to an edit, which may be one that was resumed.
}

pub fn cannot_start(message: Str) -> Stop { Stop { exit_code: 2, message } }

pub fn not_saved(message: Str) -> Stop { Stop { exit_code: 1, message } }
