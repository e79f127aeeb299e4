// A season as text, for people to read.

part of snowpack

Total is Shown {
  fn text(self) -> Text {
    match self {
      :complete(mm) => "{mm} mm"
      :partial(mm) => "{mm} mm (PARTIAL: refused stakes are left out)"
    }
  }
}

// Returns a heading, a line for each stake and then the total, with no newline at the end.
pub fn Season.report(self) -> Text {
  var lines = List<List<Text>>()
  lines.push(["stake", "date", "depth mm", "kg/m³", "water mm", "source"])
  for row in @rows { lines.push(cells_of(row)) }
  columns = unicode.format_table(lines, [:left, :left, :right, :right, :right, :left])
  "{columns}season total: {@total}"
}

fn cells_of(row: Row) -> List<Text> {
  stake = row.stake
  cells: List<Text> = [stake.name, "{stake.date}", "{stake.depth_mm}"]
  value = row.value else return cells + ["-", "-", "REFUSED: no qualifying pit"]
  source: Text = match value.source {
    :pit(used) => "pit {used.name} of {used.date}"
    :default => "DEFAULT"
  }

  cells + ["{value.density}", "{value.water_mm}", source]
}
