// Why a command stopped, in the words and with the exit code that its user gets.
import cli
import io

pub table Fault | exit_code: u8 {
  bad_data      | 1
  cannot_start  | 2
  output_lost   | 3
  wrong_answer  | 4
}

pub data Failure { fault: Fault, message: Text }

pub fn bad_data(file: cli.File, reason: Str) -> Failure {
  Failure { fault: :bad_data, message: "{file.text()}: {reason}" }
}

pub fn bad_together(files: [cli.File], reason: Str) -> Failure {
  if files is [file] { return bad_data(file, reason) }
  Failure { fault: :bad_data, message: "the logbooks together: {reason}" }
}

pub fn cannot_start(message: Str) -> Failure { Failure { fault: :cannot_start, message } }

pub fn cannot_read(e: io.Error) -> Failure { cannot_start("{e}") }

pub fn output_lost(e: io.Error) -> Failure { Failure { fault: :output_lost, message: "{e}" } }
