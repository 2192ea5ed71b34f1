// What the readers of the rules, the measurements and the stock share.
import ./length { Length }

// There's no line number if the mistake is that something is missing from the file.
pub data Mistake { line: Int?, message: Text }

pub Mistake is Shown {
  fn text(self) -> Text {
    if @line is some(line) { "line {line}: {@message}" } else { @message }
  }
}

// `name` says which value this is, for the message.
pub fn read_length(text: Str, name: Str, line: Int) -> Length {
  length.parse(text) catch e { fail Mistake { line, message: "{name}: {e}" } }
}

// An editor may show any of these as the end of a line.
pub fn is_line_break(char: Char) -> Bool {
  char is '\n' | '\r' | '\u{b}' | '\u{c}' | '\u{85}' | '\u{2028}' | '\u{2029}'
}
