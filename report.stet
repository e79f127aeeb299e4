// A season as text, for people to read.

part of snowpack

Total is Shown {
  fn text(self) -> Text {
    claim if self is :complete(mm) { result == "{mm} mm" }
    claim if self is :partial(mm) { result == "{mm} mm (PARTIAL: refused stakes are left out)" }
    claim if self is :with_default(mm, default_mm) {
      result == "{mm} mm (DEFAULT: {default_mm} mm of it rests on the default density)"
    }

    match self {
      :complete(mm) => "{mm} mm"
      :partial(mm) => "{mm} mm (PARTIAL: refused stakes are left out)"
      :with_default(mm, default_mm) =>
        "{mm} mm (DEFAULT: {default_mm} mm of it rests on the default density)"
    }
  }
}

// Returns a heading, a line for each reading and then the total, with no newline at the end.
pub fn Season.report(self) -> Text {
  // The text is the whole table, as the library laid it out but for direction marks, and then the
  // total.
  claim any unicode.format_table(cells, _) returned laid_out {
    is_table_of(cells, @rows) and any with_direction_marks(_, _) returned marked {
      without_marks(marked) == without_marks(laid_out)
        and result == "{marked}season total: {@total}"
    }
  }

  var lines = List<List<Text>>()
  lines.push(["stake", "date", "depth mm", "kg/m³", "water mm", "source"])
  for row in @rows { lines.push(cells_of(row)) }

  prove is_table_of(lines, @rows)
  columns = unicode.format_table(lines, [:left, :left, :right, :right, :right, :left])
  "{with_direction_marks(columns, lines)}season total: {@total}"
}

fn cells_of(row: Row) -> List<Text> {
  claim shows(result, row)

  // Whatever a pit is called, a guess or a refusal can't be read as a measurement, or the reverse.
  claim result[5].starts_with("pit ") == (row.value?.source is some(:pit(_)))
  claim result[5].starts_with("DEFAULT") == (row.value?.source is some(:default))
  claim result[5].starts_with("REFUSED") == (row.value is none)

  // A misspelt name doesn't pass unseen, and no pit's name can fake the note or hide it.
  spec missed_its_pit =
    row.value?.source is some(:pit(used)) and names_another_pit(row.stake, used.name)

  claim result[5].ends_with(" (not the named pit)") == missed_its_pit

  // No name can swell the report. The longest cell is a pit's 60 code points, the 18 around them
  // and the note's 20.
  claim result[0].char_count() <= 60
  claim result[5].char_count() <= if missed_its_pit { 98 } else { 78 }

  stake = row.stake
  cells: List<Text> = [shortened(stake.name), "{stake.date}", "{stake.depth_mm}"]
  value = row.value else return cells + ["-", "-", "REFUSED: no qualifying pit"]
  source: Text = match value.source {
    :pit(used) if stake.pit_name is some(wanted) and wanted != used.name =>
      "pit {shortened(used.name)} of {used.date} (not the named pit)"
    :pit(used) => "pit {shortened(used.name)} of {used.date}"
    :default => "DEFAULT"
  }

  cells + ["{value.density}", "{value.water_mm}", source]
}

const max_name_chars = 60

fn shortened(name: Str) -> Text {
  claim if name.char_count() <= 60 { result == name }
  claim if name.char_count() > 60 {
    result.char_count() == 60
      and result.ends_with("…")
      and name.starts_with(result[..result.size - "…".size])
  }

  // Only the start is read, since a pit's name is shortened again for each of its readings.
  if name.first_chars(max_name_chars).size == name.size { return name }
  "{name.first_chars(max_name_chars - 1)}…"
}

// Whether `lines` is the heading, and then a line for each row, in order.
spec fn is_table_of(lines: [List<Text>], rows: [Row]) -> Bool {
  lines.size == rows.size + 1
    and lines[0] == ["stake", "date", "depth mm", "kg/m³", "water mm", "source"]
    and every index, row in rows { shows(lines[index + 1], row) }
}

// Whether each cell says what its heading promises about the row.
spec fn shows(cells: [Text], row: Row) -> Bool {
  cells.size == 6
    and cells[0] == shortened(row.stake.name)
    and cells[1] == "{row.stake.date}"
    and cells[2] == "{row.stake.depth_mm}"
    and if row.value is some(value) {
      cells[3] == "{value.density}" and cells[4] == "{value.water_mm}" and match value.source {
        :pit(used) if names_another_pit(row.stake, used.name) =>
          cells[5] == "pit {shortened(used.name)} of {used.date} (not the named pit)"
        :pit(used) => cells[5] == "pit {shortened(used.name)} of {used.date}"
        :default => cells[5] == "DEFAULT"
      }
    } else {
      cells[3] == "-" and cells[4] == "-" and cells[5] == "REFUSED: no qualifying pit"
    }
}
