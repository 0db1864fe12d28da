// form.tests checks what's read from whole replies, under openings in every style.

test opening_in {
  "From: Ann"                       => some(:from_header)
  "*FROM* : Ann"                    => some(:from_header)
  "From the creek: 7"               => none
  "===== Original Message"          => some(:banner(""))
  "--- Forwarded message From: Ann" => some(:banner("from:ann"))
  "- my original message"           => none
  "On Monday, Ann wrote: Hi,"       => some(:attribution("hi,"))
  "Only Bo wrote: 70"               => none
  "Ann wrote:"                      => some(:ends_in_wrote)
  "---- Ann wrote ----"             => some(:ends_in_wrote)
  "Here's what I wrote"             => none
  "Site: Where Ann wrote -"         => none
  "Original message"                => some(:bare_banner)
  "Forwarded message:"              => some(:bare_banner)
  "Begin forwarded message:"        => some(:bare_banner)
  "Original message was wrong"      => none
}

test "a copy ends the volunteer's own lines, and a quote doesn't" {
  expect own_lines("Hi\nBo wrote:\nOld\nOlder") == ["Hi", "Bo wrote:"]
  expect own_lines("Hi\nFrom: Bo\n> Old\nOlder") == ["Hi"]
  expect own_lines("Hi\n> Bo wrote:\nOld") == ["Hi"]
  expect own_lines("Hi\nBo wrote:\n> Old\nBye") == ["Hi", "Bo wrote:", "Bye"]
}
