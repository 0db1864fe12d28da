type Piece = mark | from | space | word | line_break | crlf

test "unescaping undoes what a mailbox's writer does" (pieces: List<Piece>) {
  var text = ""
  for piece in pieces {
    text += match piece {
      :mark => ">"
      :from => "From "
      :space => " "
      :word => "Hill"
      :line_break => "\n"
      :crlf => "\r\n"
    }
  }

  var file = List<u8>()
  mbox.write(mbox.Message { bytes: concat([text, "\n"]) }, edit file)
  var stored = copy file[file.find_or_end('\n') + 1..]
  unescape(edit stored)
  expect stored.trim_end() == text.bytes.trim_end()
}

type Scrap = from | mark | dash | dated | field | line_break | lone_cr | byte(u8)

test "no bytes make the search for a hidden email panic" (scraps: List<Scrap>) {
  var stored = List<u8>()
  for scrap in scraps {
    match scrap {
      :from => stored.extend("From ")
      :mark => stored.push('>')
      :dash => stored.push('-')
      :dated => stored.extend("ann Sat May  2 18:00:00 2026")
      :field => stored.extend("From:")
      :line_break => stored.push('\n')
      :lone_cr => stored.push('\r')
      :byte(byte) => stored.push(byte)
    }
  }

  _ = hides_an_email(concat([stored, "\n"]))
}
