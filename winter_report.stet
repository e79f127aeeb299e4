// A winter summary as text, for people to read.

part of snowpack

// Returns a table of the rounds, the winter's peak, an empty line and a table of the stakes, with
// no newline at the end.
pub fn WinterSummary.report(self) -> Text {
  var round_lines = List<List<Text>>()
  round_lines.push(["from", "to", "stakes", "mean mm", "change mm", "note"])
  for round in @rounds { round_lines.push(round_cells(round, @stakes.size)) }

  var stake_lines = List<List<Text>>()
  stake_lines.push(["stake", "east m", "north m", "peak mm", "date", "note"])
  for stake in @stakes { stake_lines.push(stake_cells(stake)) }

  rounds = unicode.format_table(round_lines, [:left, :left, :right, :right, :right, :left])
  stakes = unicode.format_table(stake_lines, [:left, :right, :right, :right, :left, :left])
  marked = with_direction_marks(stakes, stake_lines)
  "{rounds}{peak_line(@peak)}\n\n{marked.trim_suffix("\n")}"
}

fn round_cells(round: Round, stake_count: Size) -> List<Text> {
  mean: Text = if round.mean is some(figure) { "{figure.mm}" } else { "-" }
  change: Text = match round.change {
    some(figure) if figure.mm > 0 => "+{figure.mm}"
    some(figure) => "{figure.mm}"
    none => "-"
  }

  count = "{round.stakes_with_value}/{stake_count}"
  ["{round.from}", "{round.to}", count, mean, change, round_note(round)]
}

fn round_note(round: Round) -> Text {
  mean = round.mean.map(figure => words_for(figure.marks)) else ""
  change = round.change.map(figure => words_for(figure.marks)) else ""
  match (mean.is_empty(), change.is_empty()) {
    (true, true) => ""
    (false, true) => "mean {mean}"
    (true, false) => "change {change}"
    (false, false) => "mean {mean}, change {change}"
  }
}

fn peak_line(winter_peak: Peak?) -> Text {
  peak = winter_peak else return "peak: none"
  line = "peak: {peak.mm} mm in the round from {peak.date}"
  words = words_for(peak.marks)
  if words.is_empty() { line } else { "{line} ({words})" }
}

fn stake_cells(stake: StakeSummary) -> List<Text> {
  cells: List<Text> = [shortened(stake.name), "{stake.position.east_m}", "{stake.position.north_m}"]
  peak = stake.peak else return cells + ["-", "-", "REFUSED"]
  cells + ["{peak.mm}", "{peak.date}", words_for(peak.marks)]
}

fn words_for(marks: Marks) -> Text {
  match (marks.is_partial, marks.has_default) {
    (false, false) => ""
    (true, false) => "PARTIAL"
    (false, true) => "DEFAULT"
    (true, true) => "PARTIAL DEFAULT"
  }
}
