// All that's printed is whole lines of plain text, which suits a screen reader.
import io
import system
import ./failure { Failure }

pub fn print(text: Str) {
  io.write_stdout(text) catch e { fail Failure.unfinished("the output is incomplete: {e}") }
}

pub fn warn(message: Str) { Log.line("dispatch: {system.unquoted_line(message)}") }

// For a command whose standard output goes to a printer.
pub fn warn_of_news(news: Str) {
  for line in news.lines() { warn(line) }
}
