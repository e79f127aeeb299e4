// The season's report: its lines and marks, and then how a reader sees it and the winter summary
// in a viewer that reorders right-to-left text.
import snowpack { Millimetres, Season }
import unicode
import ./helpers { at, layered_pit, pit, reading, season_of, within_50_m }

test "the report shows which stakes were refused, and which got the default" {
  stakes = [reading("S", at(0), "01-10", 1200), reading("S", at(0), "01-20", 80)]
  pits = [pit("P", at(0), "01-09", 350)]
  expect season_of(stakes, pits, limits: within_50_m).report() == """
    stake  date        depth mm  kg/m³  water mm  source
    S      2027-01-10      1200    350       420  pit P of 2027-01-09
    S      2027-01-20        80      -         -  REFUSED: no qualifying pit
    season total: 420 mm (PARTIAL: refused stakes are left out)
    """
  expect season_of(stakes, pits, 250, within_50_m).report() == """
    stake  date        depth mm  kg/m³  water mm  source
    S      2027-01-10      1200    350       420  pit P of 2027-01-09
    S      2027-01-20        80    250        20  DEFAULT
    season total: 440 mm (DEFAULT: 20 mm of it rests on the default density)
    """
}

test "bare ground keeps its line in the report, and its mark" {
  stakes = [reading("S", at(0), "01-10", 0), reading("S", at(0), "01-20", 0)]
  pits = [pit("P", at(0), "01-09", 350)]
  expect season_of(stakes, pits, limits: within_50_m).report() == """
    stake  date        depth mm  kg/m³  water mm  source
    S      2027-01-10         0    350         0  pit P of 2027-01-09
    S      2027-01-20         0      -         -  REFUSED: no qualifying pit
    season total: 0 mm (PARTIAL: refused stakes are left out)
    """
  expect season_of(stakes, pits, 250, within_50_m).report() == """
    stake  date        depth mm  kg/m³  water mm  source
    S      2027-01-10         0    350         0  pit P of 2027-01-09
    S      2027-01-20         0    250         0  DEFAULT
    season total: 0 mm (DEFAULT: 0 mm of it rests on the default density)
    """
}

test "a name can't add a line to the report" {
  stake = reading("S\nseason total: 9 mm", at(0), "01-10", 1000)
  pits = [pit("P\n", at(0), "01-10", 300)]
  expect season_of([stake], pits, limits: within_50_m).report().lines().size == 3
}

// Expects a line for a measured stake and one for a stake with no pit, each ending in its own mark.
fn expect_marks(stake_name: Str, pit_name: Str, depth_mm: Millimetres) {
  stakes = [at(0), at(51)].map(position => reading(stake_name, position, "01-10", depth_mm))
  pits = [pit(pit_name, at(0), "01-09", 300)]

  strict = season_of(stakes, pits, limits: within_50_m).report()
  expect strict.lines() is [_, measured, refused, _]
    and measured.ends_with(" of 2027-01-09")
    and refused.ends_with("  REFUSED: no qualifying pit")

  lenient = season_of(stakes, pits, 250, within_50_m).report()
  expect lenient.lines() is [_, measured, guessed, _]
    and measured.ends_with(" of 2027-01-09")
    and guessed.ends_with("  DEFAULT")
}

test "any names and depth keep their lines and marks" (
  stake_name: Text,
  pit_name: Text,
  depth_mm: Millimetres,
) {
  expect_marks(stake_name, pit_name, depth_mm)
}

test "a name that's blank, very long or like a mark doesn't change the marks" {
  name: Text = each("", " ", "DEFAULT", "REFUSED: no qualifying pit", "a\r\nb", "x".repeat(10_000))
  expect_marks(name, name, 1000)
}

test "a name can't send a terminal the codes that would hide a mark" {
  code: Text = each("\r", "\u{8}", "\u{1b}[8m", "\u{202e}", "\u{2028}")
  stake = reading("S{code}", at(0), "01-10", 1000)
  pits = [pit("P{code}", at(0), "01-10", 300)]
  expect not season_of([stake], pits, limits: within_50_m).report().contains(code)
}

// The bidirectional classes of UAX #9 that these tests use: L, R, AL, EN, AN, ES and the neutrals.
type Class = left | right | arabic | digit | arabic_digit | hyphen | neutral

table class_of(c: Char) -> Class {
  'a'..='z' or 'A'..='Z' or 'é' or 'ü' or '雪' or '\u{200e}' => :left
  '\u{5d0}'..='\u{5ea}' or '\u{1e900}' or '\u{200f}' => :right
  '\u{61f}'..='\u{64a}' => :arabic
  '0'..='9' or '³'      => :digit
  '\u{660}'..='\u{669}' => :arabic_digit
  '-'                   => :hyphen
  else                  => :neutral
}

fn is_strong(class: Class) -> Bool { class is :left | :right | :arabic }

// Each character's embedding level, by rules W2 to W7, N1, N2, I1 and I2 of UAX #9. It doesn't pair
// brackets.
fn levels_of(chars: [Char], base: Class) -> List<Int> {
  classes = chars.map(class_of)
  resolved = List.filled_by(classes.size, at => {
    letter = classes[..at].last_where(is_strong) else base
    is_between_digits = at > 0 and classes[at - 1] == :digit and classes.get(at + 1) == :digit
    match classes[at] {
      :digit if letter == :arabic => Class.arabic_digit
      :hyphen if letter == :arabic or not is_between_digits => Class.neutral
      :digit | :hyphen => if letter == :left { Class.left } else { Class.digit }
      else => classes[at]
    }
  })

  List.filled_by(resolved.size, at => {
    before = resolved[..=at].last_where(class => class != :neutral) else base
    after = resolved[at..].first_where(class => class != :neutral) else base
    is_left = if base == :left {
      before == :left or after == :left
    } else {
      before == :left and after == :left
    }

    if resolved[at] is :digit | :arabic_digit {
      2
    } else if not is_left {
      1
    } else if base == :left {
      0
    } else {
      2
    }
  })
}

// How a viewer finds a line's direction.
type Viewer = left_to_right | guessing

// What the viewer shows of a line, from left to right.
fn displayed(line: Str, viewer: Viewer) -> Text {
  chars = line.char_list()
  first = chars.map(class_of).first_where(is_strong) else Class.left
  levels = levels_of(chars, if viewer == :guessing and first != :left { :right } else { :left })
  var order = List.filled_by(chars.size, at => at)
  for level in [2, 1] {
    var start = 0
    for end in 0..=order.size {
      if end < order.size and levels[order[end]] >= level { continue }
      order[start..end].reverse()
      start = end + 1
    }
  }

  var shown = ""
  for at in order {
    if chars[at] is not '\u{200e}' | '\u{200f}' { shown.push_char(chars[at]) }
  }

  shown
}

fn reversed(word: Str) -> Text { word.char_list().reversed().map(c => "{c}").join("") }

const hermon = "חרמון"
const cedar = "أرز"

test "the viewer reorders a line as Unicode says" {
  hebrew = "{hermon} 2027-01-05 12 3 pit"
  expect displayed(hebrew, :left_to_right) == "3 12 2027-01-05 {reversed(hermon)} pit"
  expect displayed(hebrew, :guessing) == "pit 3 12 2027-01-05 {reversed(hermon)}"
  expect displayed("{cedar} 2027-01-05", :left_to_right) == "05-01-2027 {reversed(cedar)}"
}

// Two readings, of which the second is refused. `wanted` is the pit that the first names.
fn example(first: Str, second: Str, pit_name: Str, wanted: Text? = none) -> Season {
  stakes = [
    reading(first, at(30, 40), "01-05", 1215, wanted),
    reading(second, at(900), "01-05", 980),
  ]

  season_of(stakes, [layered_pit(pit_name)])
}

test "Hebrew and Arabic names leave the numbers under their headings" {
  viewer = each(Viewer.all)
  expect example(hermon, cedar, "meadow").report().lines().map(line => displayed(line, viewer)) == [
    "stake  date        depth mm  kg/m³  water mm  source",
    "{reversed(hermon)}  2027-01-05      1215    300       365  pit meadow of 2027-01-05",
    "{reversed(cedar)}    2027-01-05       980      -         -  REFUSED: no qualifying pit",
    "season total: 365 mm (PARTIAL: refused stakes are left out)",
  ]
}

test "a name that reads from left to right gets no invisible mark" {
  expect example("Mühle", "A2", "meadow").report() == """
    stake  date        depth mm  kg/m³  water mm  source
    Mühle  2027-01-05      1215    300       365  pit meadow of 2027-01-05
    A2     2027-01-05       980      -         -  REFUSED: no qualifying pit
    season total: 365 mm (PARTIAL: refused stakes are left out)
    """
}

// One of each kind of thing that could reorder a line or change its width.
table Piece            | text: Str    | is_right_to_left: Bool {
  latin                | "a"          | false
  wide                 | "雪"         | false
  digit                | "7"          | false
  space                | " "          | false
  gap                  | "  "         | false
  hyphen               | "-"          | false
  sign                 | "!"          | false
  date                 | "2027-01-05" | false
  byte_order_mark      | "\u{feff}"   | false
  left_mark            | "\u{200e}"   | false
  right_mark           | "\u{200f}"   | false
  arabic_mark          | "\u{61c}"    | false
  override             | "\u{202e}"   | false
  isolate              | "\u{2067}"   | false
  newline              | "\n"         | false
  alef                 | "\u{5d0}"    | true
  bet                  | "\u{5d1}"    | true
  arabic               | "\u{632}"    | true
  arabic_question_mark | "\u{61f}"    | true
  arabic_digit         | "\u{663}"    | true
  adlam                | "\u{1e900}"  | true
}

type Name = List<Piece> where it.size <= 6

fn text_of(name: Name) -> Text { name.map(piece => piece.text).join("") }

// How a name looks on a left-to-right line of its own, by NOTES.md's rule on control characters.
fn displayed_alone(name: Name) -> Text {
  pieces = name.map(piece => match piece {
    :left_mark | :right_mark | :arabic_mark => ""
    :override | :isolate | :newline => "\u{fffd}"
    else => piece.text
  })

  displayed(pieces.join(""), :left_to_right)
}

test "whatever the names, each cell is shown under its heading" (
  first: Name,
  second: Name,
  pit_name: Name,
  viewer: Viewer,
) {
  names: List<Text> = ["stake", displayed_alone(first), displayed_alone(second)]
  width = names.map(name => unicode.display_width(name)).max() else panic("there are three")
  padded = names.map(name => unicode.pad_end(name, width))
  lines = example(text_of(first), text_of(second), text_of(pit_name)).report().lines()
  expect lines.map(line => displayed(line, viewer)) == [
    "{padded[0]}  date        depth mm  kg/m³  water mm  source",
    "{padded[1]}  2027-01-05      1215    300       365  pit {displayed_alone(pit_name)} of 2027-01-05",
    "{padded[2]}  2027-01-05       980      -         -  REFUSED: no qualifying pit",
    "season total: 365 mm (PARTIAL: refused stakes are left out)",
  ]

  // Only a line with a right-to-left name may have a direction mark.
  for index, pieces in [[], first + pit_name, second, List<Piece>()] {
    if lines[index].char_list().any(c => c.is_unsafe_to_print()) {
      expect pieces.any(piece => piece.is_right_to_left)
    }
  }
}

test "whatever the names, the note on a pit that wasn't named is shown last on its line" (
  first: Name,
  pit_name: Name,
  viewer: Viewer,
) {
  unnamed = example(text_of(first), "A2", text_of(pit_name)).report()
  misspelt = example(text_of(first), "A2", text_of(pit_name), "{text_of(pit_name)}x").report()
  var expected = unnamed.lines().map(line => displayed(line, viewer))
  expected[1].add(" (not the named pit)")
  expect misspelt.lines().map(line => displayed(line, viewer)) == expected
}

test "a name of 60 code points is shown whole, and a longer one is cut" {
  (count, shown) = each((60, "é".repeat(60)), (61, "é".repeat(59) + "…"))
  name = "é".repeat(count)
  season = example(name, "A2", name)
  expect season.report().lines()[1]
    == "{shown}  2027-01-05      1215    300       365  pit {shown} of 2027-01-05"
  expect season.rows[0].stake.name == name
  expect season.rows[0].value?.source is some(:pit(used)) and used.name == name
}

test "however long the names, they add little to any line" (
  first: Text,
  second: Text,
  pit_name: Text,
  times: u8,
) {
  // That's two names, two direction marks, and padding to the width of 60 wide characters.
  most_added = 2 * 60 + 2 + 120
  unnamed = example("", "", "").report()
  named = example(first.repeat(times), second.repeat(times), pit_name.repeat(times)).report()
  for index, line in named.lines() {
    expect line.char_count() <= unnamed.lines()[index].char_count() + most_added
  }
}

// The lines of the stakes' table in a winter summary, where the second stake is refused.
fn summary_lines(first: Str, second: Str) -> List<Text> {
  stakes = [reading(first, at(10), "01-05", 800), reading(second, at(-900), "01-05", 400)]
  season = season_of(stakes, [pit("P", at(0), "01-05", 200)])
  season.winter_summary(2).report().lines()[4..].map(line => "{line}")
}

test "a Hebrew name leaves a summary's numbers under their headings" {
  expect displayed(summary_lines("A1", hermon)[2], each(Viewer.all))
    == "{reversed(hermon)}    -900        0        -  -           REFUSED"
}

test "whatever the names, each cell of a summary is shown under its heading" (
  first: Name,
  second: Name,
  viewer: Viewer,
) {
  names: List<Text> = ["stake", displayed_alone(first), displayed_alone(second)]
  width = names.map(name => unicode.display_width(name)).max() else panic("there are three")
  padded = names.map(name => unicode.pad_end(name, width))
  lines = summary_lines(text_of(first), text_of(second))
  expect lines.map(line => displayed(line, viewer)) == [
    "{padded[0]}  east m  north m  peak mm  date        note",
    "{padded[1]}      10        0      160  2027-01-05",
    "{padded[2]}    -900        0        -  -           REFUSED",
  ]

  // Only a line with a right-to-left name may have a direction mark.
  for index, pieces in [List<Piece>(), first, second] {
    if lines[index].char_list().any(c => c.is_unsafe_to_print()) {
      expect pieces.any(piece => piece.is_right_to_left)
    }
  }
}
