// Keeps a table's cells in order in a viewer that reorders right-to-left text.

part of snowpack

const left_to_right_mark = "\u{200e}"

// Marks each line of `laid_out` that starts with a right-to-left name. It's the table of `lines`.
// This has to follow the layout, because format_table leaves such marks out of its cells.
fn with_direction_marks(laid_out: Str, lines: [List<Text>]) -> Text {
  claim without_marks(result) == without_marks(laid_out)

  var marked = "", rest = laid_out
  for cells in lines {
    invariant without_marks(marked) + without_marks(rest) == without_marks(laid_out)

    line = rest.first_bytes(rest.bytes.find_or_end('\n') + 1)
    shown: Text = if cells is [name, ..] and name.char_list().any(is_right_to_left) {
      with_name_marked(line, name)
    } else {
      line
    }

    proof without_marks_join(marked, shown)
    proof without_marks_cut(rest, line.size)
    marked.add(shown)
    rest = rest[line.size..]
  }

  proof without_marks_join(marked, rest)
  marked + rest
}

// The first mark sets the direction of the line, and the second stops the name from drawing in the
// numbers after it. A pit's name needs none, since it's between "pit" and "of".
fn with_name_marked(line: Str, name: Str) -> Text {
  claim without_marks(result) == without_marks(line)

  // The table may have replaced or dropped some of the name's characters.
  printed = line.first_bytes(unicode.format_table([[name]], []).trim_end().size)
  after = line[printed.size..]
  proof without_marks_cut(line, printed.size)
  prove without_marks(left_to_right_mark) == []
  proof without_marks_join(left_to_right_mark, printed)
  proof without_marks_join(left_to_right_mark + printed, left_to_right_mark)
  proof without_marks_join(left_to_right_mark + printed + left_to_right_mark, after)
  left_to_right_mark + printed + left_to_right_mark + after
}

// Unicode sets these blocks aside for right-to-left scripts. A character's script won't do, since
// some that reorder a line, such as the Arabic question mark, belong to no one script.
table is_right_to_left(c: Char) -> Bool {
  '\u{61c}'                 => false  // The table leaves this mark out.
  '\u{590}'..='\u{8ff}'     => true
  '\u{fb1d}'..='\u{fdcf}'   => true
  '\u{fdf0}'..='\u{fdff}'   => true
  '\u{fe70}'..='\u{fefe}'   => true
  '\u{10800}'..='\u{10fff}' => true
  '\u{1e800}'..='\u{1efff}' => true
  else                      => false
}

spec fn without_marks(text: [u8]) -> [Int] { utf8_chars(text).filter(code => code != 0x200e) }
