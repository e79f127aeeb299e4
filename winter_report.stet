// A winter summary as text, for people to read.

part of snowpack

// Returns a table of the rounds, the winter's peak, an empty line and a table of the stakes, with
// no newline at the end.
pub fn WinterSummary.report(self) -> Text {
  // The text is both tables whole, as the library laid them out but for direction marks and the
  // last newline, with the peak between them.
  claim any unicode.format_table(first_cells, _) returned first {
    is_table_of_rounds(first_cells, @rounds, @stakes.size)
      and any unicode.format_table(second_cells, _) returned second {
        is_table_of_stakes(second_cells, @stakes)
          and any with_direction_marks(_, _) returned shown {
            without_marks(shown) == without_marks(second)
              and result == "{first}{peak_line(@peak)}\n\n{shown.trim_suffix("\n")}"
          }
      }
  }

  var round_lines = List<List<Text>>()
  round_lines.push(["from", "to", "stakes", "mean mm", "change mm", "note"])
  for round in @rounds { round_lines.push(round_cells(round, @stakes.size)) }

  var stake_lines = List<List<Text>>()
  stake_lines.push(["stake", "east m", "north m", "peak mm", "date", "note"])
  for stake in @stakes { stake_lines.push(stake_cells(stake)) }

  prove is_table_of_rounds(round_lines, @rounds, @stakes.size)
  prove is_table_of_stakes(stake_lines, @stakes)
  round_table = unicode.format_table(round_lines, [:left, :left, :right, :right, :right, :left])
  stake_table = unicode.format_table(stake_lines, [:left, :right, :right, :right, :left, :left])
  marked = with_direction_marks(stake_table, stake_lines)
  "{round_table}{peak_line(@peak)}\n\n{marked.trim_suffix("\n")}"
}

fn round_cells(round: Round, stake_count: Size) -> List<Text> {
  claim shows_round(result, round, stake_count)

  mean: Text = if round.mean is some(figure) { "{figure.mm}" } else { "-" }
  change: Text = match round.change {
    some(figure) if figure.mm > 0 => "+{figure.mm}"
    some(figure) => "{figure.mm}"
    none => "-"
  }

  count = "{round.stakes_with_value}/{stake_count}"
  ["{round.from}", "{round.to}", count, mean, change, round_note(round)]
}

fn round_note(round: Round) -> Text {
  mean = round.mean.map(figure => words_for(figure.marks)) else ""
  change = round.change.map(figure => words_for(figure.marks)) else ""
  match (mean.is_empty(), change.is_empty()) {
    (true, true) => ""
    (false, true) => "mean {mean}"
    (true, false) => "change {change}"
    (false, false) => "mean {mean}, change {change}"
  }
}

fn peak_line(found: Peak?) -> Text {
  claim if found is none { result == "peak: none" }
  claim if found is some(peak) {
    if is_marked(peak.marks) {
      result == "peak: {peak.mm} mm in the round from {peak.date} ({words_for(peak.marks)})"
    } else {
      result == "peak: {peak.mm} mm in the round from {peak.date}"
    }
  }

  peak = found else return "peak: none"
  line = "peak: {peak.mm} mm in the round from {peak.date}"
  words = words_for(peak.marks)
  if words.is_empty() { line } else { "{line} ({words})" }
}

fn stake_cells(stake: StakeSummary) -> List<Text> {
  claim shows_stake(result, stake)

  cells: List<Text> = [shortened(stake.name), "{stake.position.east_m}", "{stake.position.north_m}"]
  peak = stake.peak else return cells + ["-", "-", "REFUSED"]
  cells + ["{peak.mm}", "{peak.date}", words_for(peak.marks)]
}

fn words_for(marks: Marks) -> Text {
  claim result.starts_with("PARTIAL") == marks.is_partial
  claim result.ends_with("DEFAULT") == marks.has_default
  claim result.is_empty() == not is_marked(marks)

  match (marks.is_partial, marks.has_default) {
    (false, false) => ""
    (true, false) => "PARTIAL"
    (false, true) => "DEFAULT"
    (true, true) => "PARTIAL DEFAULT"
  }
}

spec fn is_marked(marks: Marks) -> Bool { marks.is_partial or marks.has_default }

spec fn is_table_of_rounds(lines: [List<Text>], rounds: [Round], stake_count: Size) -> Bool {
  lines.size == rounds.size + 1
    and lines[0] == ["from", "to", "stakes", "mean mm", "change mm", "note"]
    and every index, round in rounds { shows_round(lines[index + 1], round, stake_count) }
}

// Whether each cell says what its heading promises about the round.
spec fn shows_round(cells: [Text], round: Round, stake_count: Size) -> Bool {
  cells.size == 6
    and cells[0] == "{round.from}"
    and cells[1] == "{round.to}"
    and cells[2] == "{round.stakes_with_value}/{stake_count}"
    and if round.mean is some(mean) { cells[3] == "{mean.mm}" } else { cells[3] == "-" }
    and if round.change is some(change) {
      if change.mm > 0 { cells[4] == "+{change.mm}" } else { cells[4] == "{change.mm}" }
    } else {
      cells[4] == "-"
    }
    and is_the_note(cells[5], round)
}

spec fn is_the_note(note: Str, round: Round) -> Bool {
  if round.mean is some(mean) and is_marked(mean.marks) {
    if round.change is some(change) and is_marked(change.marks) {
      note == "mean {words_for(mean.marks)}, change {words_for(change.marks)}"
    } else {
      note == "mean {words_for(mean.marks)}"
    }
  } else if round.change is some(change) and is_marked(change.marks) {
    note == "change {words_for(change.marks)}"
  } else {
    note == ""
  }
}

spec fn is_table_of_stakes(lines: [List<Text>], stakes: [StakeSummary]) -> Bool {
  lines.size == stakes.size + 1
    and lines[0] == ["stake", "east m", "north m", "peak mm", "date", "note"]
    and every index, stake in stakes { shows_stake(lines[index + 1], stake) }
}

spec fn shows_stake(cells: [Text], stake: StakeSummary) -> Bool {
  cells.size == 6
    and cells[0] == shortened(stake.name)
    and cells[1] == "{stake.position.east_m}"
    and cells[2] == "{stake.position.north_m}"
    and if stake.peak is some(peak) {
      cells[3] == "{peak.mm}" and cells[4] == "{peak.date}" and cells[5] == words_for(peak.marks)
    } else {
      cells[3] == "-" and cells[4] == "-" and cells[5] == "REFUSED"
    }
}
