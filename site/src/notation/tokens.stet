// Splits a diagram's text into words and signs.

pub data Unreadable { line: Size, message: Text }

// A word in quotes is never a sign, whatever it has in it.
pub type Kind = sign | bare | quoted

// A break is the start of a line, or a semicolon.
pub data Token { text: Text, kind: Kind, line: Size, follows_break: Bool }

// Longer signs come first, so that "<->" isn't read as "<-".
const signs: List<Text> = ["<->", "->", "<-", "--", "=>", "[", "]", `{`, `}`, "="]
const separators = ascii_set(" \t\r,;")

pub fn split(text: Str) -> List<Token> {
  var tokens = List<Token>()
  for index, line in text.lines() { split_line(line, index + 1, edit tokens) }
  tokens
}

fn split_line(bytes: [u8], line: Size, edit tokens: List<Token>) {
  var at = bytes.skip(0, separators), follows_break = true
  while at < bytes.size {
    rest = bytes[at..]
    (kind, (text, size)) = if sign_at(rest) is some(found) {
      (Kind.sign, (copy found, found.size))
    } else if rest[0] == '"' {
      word = quoted(rest) else fail Unreadable { line, message: "A quotation mark isn't closed." }
      (Kind.quoted, word)
    } else {
      (Kind.bare, bare(rest))
    }

    tokens.push(Token { text, kind, line, follows_break })
    end = at + size
    at = bytes.skip(end, separators)
    follows_break = bytes[end..at].has(';')
  }
}

fn sign_at(rest: [u8]) -> Text? { signs.first_where(sign => rest.starts_with(sign)) }

// Returns the word, and how many bytes it took up.
fn bare(rest: [u8]) -> (Text, Size) {
  var end: Size = 0
  while end < rest.size and not separators.has(rest[end]) and sign_at(rest[end..]) is none {
    end += 1
  }

  (rest[..end].utf8_lossy(), end)
}

// The same for a word in quotes, where a backslash makes the next character an ordinary one.
fn quoted(rest: [u8]) -> (Text, Size)? {
  var word = List<u8>(), at: Size = 1
  while (try rest.get(at)) != '"' {
    if rest[at] == '\\' { at += 1 }
    word.push(try rest.get(at))
    at += 1
  }

  (word.utf8_lossy(), at + 1)
}
