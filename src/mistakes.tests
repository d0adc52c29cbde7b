// For the tests of the modules that read a file.
import ./input { Mistake }

// Returns "line: message" if `parse` refuses its file, and otherwise "accepted". The line is 0 for
// something that the file lacks.
pub fn refusal_from<T: Owned>(parse: fn() -> T fails Mistake) -> Text {
  _ = parse() catch e { return "{e.line else 0}: {e.message}" }
  "accepted"
}
