// The program's log. Unlike std's, it notices a line that can't be written, so that the exit code
// can say so.
import system { FsError, LogLevel, LogRecord }
import unix { Stderr }

const exit_lost_output: u8 = 101
const exit_closed_pipe: u8 = 141

pub type Reporter { failure: FsError? = none }

pub fn Reporter.new() -> Reporter { Reporter {} }

pub Reporter is Log {
  fn line(edit self, text: LogLine) {
    // No failure is missed or forgotten.
    claim (@failure is none) == (old @failure is none and Stderr.write returned :done)

    if Stderr.write("{text}\n") is :failed(reason) { @failure = reason }
  }

  fn record(edit self, entry: LogRecord) { @line(entry.text()) }

  fn is_enabled(self, _level: LogLevel) -> Bool { true }
}

// Writes out what's left, and returns the code to exit with in place of this one.
pub fn Reporter.finish(edit self, code: u8) -> u8 {
  claim if code > 1 or (old @failure is none and Stdout.flush returned :done) {
    result == code
  } else {
    result == 101 or result == 141
  }

  if code > 1 { return code }
  if Stdout.flush() is :failed(reason) {
    @line("shardfeed: couldn't write standard output: {reason}")
    @failure = reason
  }

  reason = @failure else return code
  if reason is :closed { exit_closed_pipe } else { exit_lost_output }
}
