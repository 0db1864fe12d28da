type Piece = mark | from | space | word | line_break | crlf

test "unescaping undoes what a mailbox's writer does" (pieces: List<Piece>) {
  var text = ""
  for piece in pieces {
    text += match piece {
      :mark => ">"
      :from => "From "
      :space => " "
      :word => "Hill"
      :line_break => "\n"
      :crlf => "\r\n"
    }
  }

  var file = List<u8>()
  mbox.write(mbox.Message { bytes: concat([text, "\n"]) }, edit file)
  var stored = copy file[file.find_or_end('\n') + 1..]
  unescape(edit stored)
  expect stored.trim_end() == text.bytes.trim_end()
}
