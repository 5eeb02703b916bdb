// The three ways in which a command can fail, and their exit codes.

pub data Failure { exit_code: u8, message: Text }

// A file was read, but it's a corrupt model, or has blocks that are refused.
pub fn bad_contents(file_name: Str, reason: Str) -> Failure {
  Failure { exit_code: 1, message: "{file_name}: {reason}" }
}

// An argument is wrong, or a file can't be read.
pub fn bad_input(message: Str) -> Failure { Failure { exit_code: 2, message } }

// Something couldn't be saved or printed, or a file may not be replaced.
pub fn not_written(message: Str) -> Failure { Failure { exit_code: 3, message } }
