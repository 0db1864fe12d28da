// A site's name: how it's spelled in the forecast, and which names are one site.
import unicode

// Only `parse` makes one, so its spaces are single and its punctuation is plain.
pub type SiteName { pub readonly spelling: Text }

// Unicode counts the minus sign, U+2212, as a symbol.
fn is_dash(c: Char) -> Bool { unicode.category(c) is :dash_punctuation or c == '\u{2212}' }

// Phones and mail programs change punctuation as it's typed.
fn as_typed(c: Char) -> Text {
  match c {
    '‘' | '’' | '‚' | 'ʼ' | '´' | '`' => "'"
    '“' | '”' | '„' => "\""
    '—' => "--"
    '…' => "..."
    _ if is_dash(c) => "-"
    else => "{c}"
  }
}

// Mail programs put in no-break spaces, which mustn't make a new site. Nor must a letter that was
// lost in decoding, which leaves U+FFFD.
pub fn SiteName.parse(text: Str) -> SiteName? {
  spelling = unicode.words(text).join(" ").char_list().map(as_typed).join("")
  if spelling.is_empty() or spelling.contains("\u{fffd}") { none } else { SiteName { spelling } }
}

// Makes each run of dashes one, with no spaces around it.
fn close_up_dashes(spelling: Str) -> Text {
  var closed = ""
  for at, part in spelling.split('-') {
    if at > 0 and not closed.ends_with("-") { closed += "-" }
    closed += part.trim()
  }

  closed
}

// Names with the same key are one site.
pub fn SiteName.key(self) -> Text { close_up_dashes(unicode.name_key(@spelling)) }
