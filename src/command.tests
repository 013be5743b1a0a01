// Talk allows a little of what Stet calls unsafe to print: three direction marks, which do no more
// than an unseen letter would, and the private characters that stand for bad bytes in a file name.
fn may_be_said(char: Char) -> Bool {
  not char.is_unsafe_to_print()
    or char is '\u{61c}' | '\u{200e}' | '\u{200f}' | '\u{100000}'..='\u{10ffff}'
}

test "of all the characters, talk refuses just those that could break or reorder a line" {
  var misjudged = List<Text>()
  for number in 0..=0x10ffff {
    char = Char.of(u32(number)) else continue
    remark = "a{char}b"
    said = parse("say {remark}".bytes) catch _ { none }
    if (said is some(:say(heard)) and heard == remark) != may_be_said(char) {
      misjudged.push(number.hex(4))
    }
  }

  expect misjudged.join(" ") == ""
}
