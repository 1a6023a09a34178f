// Every cut that leaves no space beside the ellipsis, from the shortest.
fn cuts(name: Str, cut: Cut) -> Text { cuts_with("…", name, cut) }

fn cuts_with(mark: Str, name: Str, cut: Cut) -> Text {
  spelling = Spelling(name)
  var texts = List<Text>()
  for kept in 1..spelling.length() {
    if spelling.shortened(cut, kept, mark) is some(text) { texts.push(text) }
  }

  texts.join("|")
}

test cuts {
  "Tonga", :end    => "T…|To…|Ton…|Tong…"
  "Tonga", :start  => "…a|…ga|…nga|…onga"
  "Tonga", :middle => "T…|T…a|To…a|To…ga"
  "T", :end        => ""
  " ", :middle     => ""
}

test "a cut leaves no space or line break beside the ellipsis" {
  space = each(" ", "\u{a0}", "\t", "\n", "\u{3000}")
  expect cuts("ab{space}cd", :end) == "a…|ab…|ab{space}c…"
  expect cuts("ab{space}cd", :start) == "…d|…cd|…b{space}cd"
  expect cuts("a{space}bcd{space}e", :middle) == "a…|a…e|a{space}b…d{space}e"
}

test "an empty mark leaves no space or line break where it stands either" {
  space = each(" ", "\u{a0}", "\n")
  expect cuts_with("", "ab{space}cd", :end) == "a|ab|ab{space}c"
  expect cuts_with("", "ab{space}cd", :start) == "d|cd|b{space}cd"
  expect cuts_with("", "a{space}bcd{space}e", :middle) == "a|ae|a{space}bd{space}e"
}

test "a character is never split" {
  character = each("e\u{301}", "👩\u{200d}👩\u{200d}👧", "🇫🇷", "👍🏽", "\u{1112}\u{1161}\u{11ab}")
  expect cuts(character.repeat(3), :end) == "{character}…|{character}{character}…"
  expect cuts(character.repeat(3), :middle) == "{character}…|{character}…{character}"
}

test "a name is counted as it's drawn unwrapped" {
  expect cuts("  ab \r\n cd ", :end) == "a…|ab…|ab\nc…"
  expect Spelling("a\u{ad}\u{301}b").length() == 2

  // What's invisible is kept among the kept characters, where a line may break at it.
  hidden = each("\u{ad}", "\u{200b}", "\u{200e}")
  expect cuts("ab{hidden}cd", :end) == "a…|ab…|ab{hidden}c…"
  expect cuts("ab{hidden}cd", :start) == "…d|…cd|…b{hidden}cd"
}
