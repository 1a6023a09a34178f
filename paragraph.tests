import unicode

fn pieces(name: Str) -> Text {
  split(name)
    .map(paragraph => {
      List.filled_by(paragraph.piece_count(), i => paragraph.line(i, i + 1)).join("|")
    })
    .join("//")
}

test pieces {
  "a\rb\u{2028}c\r\nd"     => "a//b//c//d"
  "a\n \n\tb c"            => "a////b|c"
  "one\u{200b}two"         => "one|two"
  "Import/Export"          => "Import/|Export"
  "Cafe\u{301}-Bar"        => "Cafe\u{301}-|Bar"
  "कोलकाता-दिल्ली"          => "कोलकाता-|दिल्ली"
  "loss -€17 -x"           => "loss|-€17|-x"
  "2027-01-06 1/2"         => "2027-01-06|1/2"
  "\u{3164}-a\u{3164}中"   => "\u{3164}-a\u{3164}中"
  "Rad\u{ad} weg"          => "Rad|weg"
  "東京（本社）、ユーザー" => "東|京|（本|社）、|ユー|ザー"
  "서울 특별시"            => "서울|특별시"
}

test "no accent or vowel sign on a letter changes where a name may be broken" {
  for code in 0..0x110000 {
    combining = Char.of(u32(code)) else continue
    if not unicode.category(combining).label.starts_with("M") { continue }

    for (before, after) in [("a", "-b"), ("a", "/b"), ("a", "\u{ad}b"), ("a", "b"), ("東", "京")] {
      expect pieces("{before}{combining}{after}").replace("{combining}", "")
        == pieces("{before}{after}")
    }
  }
}
