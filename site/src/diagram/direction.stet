// A browser turns a run of Hebrew or Arabic names round, but not the arrows between them. So a name
// that's shown beside an arrow is isolated, by `VariableName` in markup and by `chain` in text.

// No script that runs from right to left comes before this.
const first_hebrew = '\u{590}'

// What to put inside an isolate. A pasted name may have such marks of its own, and one of those
// could end the isolate too soon or too late.
pub fn isolable(name: Str) -> Text {
  var text = ""
  for c in name.chars {
    if c is not '\u{2066}'..='\u{2069}' { text.push_char(c) }
  }

  text
}

// The names with arrows between them, for a message.
pub fn chain(names: [Text]) -> Text { names.map(name => isolated(name)).join(" → ") }

fn isolated(name: Str) -> Text {
  if name.chars.all(c => c < first_hebrew) { return name }
  "\u{2068}{isolable(name)}\u{2069}"
}
