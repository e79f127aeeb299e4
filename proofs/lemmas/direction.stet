// The lemmas behind the claims in direction.stet.

part of snowpack

proof fn without_marks_join(first: [u8], second: [u8]) {
  require is_utf8(first)

  claim without_marks(first + second) == without_marks(first) + without_marks(second)
}

proof fn without_marks_cut(text: [u8], at: Int) {
  require is_utf8(text), text.is_boundary(at)

  claim without_marks(text) == without_marks(text[..at]) + without_marks(text[at..])

  utf8_chars_cut(text, at)
}
