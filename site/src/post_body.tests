fn addresses_in(text: Str) -> List<Text> {
  pieces_of(text).filter(piece => piece.is_address).map(piece => piece.text)
}

test "an address is found without the punctuation round it" {
  expect addresses_in("See https://a.example/p/3, (or http://b.example).")
    == ["https://a.example/p/3", "http://b.example"]
  expect addresses_in("https://a.example/Bean_(plant).") == ["https://a.example/Bean_(plant)"]
  expect addresses_in("httpd, javascript:alert(1) and http").is_empty()
}

test "a closing quote or bracket isn't part of an address" {
  expect addresses_in("“https://a.example/p/3”") == ["https://a.example/p/3"]
  expect addresses_in("(see https://a.example/Bean_(plant))") == ["https://a.example/Bean_(plant)"]
}

test "any address is found whole, in any sentence" {
  addresses: [Str] = [
    "https://a.example",
    "https://a.example/p/3",
    "Https://a.example/",
    "http://a.example/Bean_(plant)",
    "https://a.example/?ids[]=1,2&q=it's#top",
    "https://a.example/豆/Bose–Einstein",
  ]
  sentences: [Str] = [
    "@", "See @.", "(@)", "(see @), then", "[@]", "[this](@)", "<@>", "\"@\"", "'@'", "“@”", "‘@’",
    "„@“", "«@»", "*@*", "@…", "@—yes", "@\u{a0}!", "@\u{3000}次", "見て@。次", "「@」を", "（@）",
    "انظر @، ثم", "هل @؟", "@؛", "@۔", "ראו \u{05f4}@\u{05f4}",
  ]
  for address in addresses {
    for sentence in sentences {
      expect addresses_in(sentence.replace("@", address)) == [address]
    }
  }
}

test "an address isn't a link if it has an invisible character, or a right-to-left host" {
  for address in [
    "http://\u{202e}evil.example/",
    "https://evil.example\u{200b}.bank.example/",
    "https://a.example/\u{2069}http://b.example/",
    "https://קנב.example/",
  ] {
    expect addresses_in("See {address} now").is_empty()
  }

  for address in ["https://a.example/שלום", "https://a.example?q=سلام", "https://é.example"] {
    expect addresses_in("ראו \u{2066}{address}\u{2069}\u{200f}. בבקשה") == [address]
  }
}

test "finding the addresses loses none of the text" (parts: List<Text>) {
  text = parts.join(each("http", "HTTP", " https://", "http://é"))
  expect pieces_of(text).map(piece => piece.text).join("") == text
}
