import unicode

test "every character is judged as Unicode classes it" {
  for code in 0..=0x10ffff {
    c = Char.of(u32(code)) else continue
    is_cc = unicode.category(c).label == "Cc"
    expect is_name("a{c}") == not is_cc and is_name("{c}b") == not is_cc
    expect is_name(" {c}\u{3000}") == not (is_cc or unicode.trim("{c}").is_empty())
    expect is_story("a{c}b") == (not is_cc or code is 9 | 10 | 13)
  }
}

expect not is_name("") and is_story("")
