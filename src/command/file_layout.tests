// Ways of typing the files that make no difference to the report.
import random { Rng }
import server/scenarios { CommandResult, run_command, write_file }
import ../drawn
import ../model { Terms }
import ../model_reader
import ./harness { expect_report, with_league }
import ./sample_leagues { LeagueFile, byes, example }

// Every character that Unicode counts as a space, and the underscore.
const gaps = "_ \t\n\u{b}\u{c}\r\u{85}\u{a0}\u{1680}\u{2000}\u{2001}\u{2002}\u{2003}\u{2004}"
  + "\u{2005}\u{2006}\u{2007}\u{2008}\u{2009}\u{200a}\u{2028}\u{2029}\u{202f}\u{205f}\u{3000}"

// Returns a quoted cell with the same words, in any case and with any gaps.
fn retyped(edit rng: Rng, words: Str) -> Text {
  choices = gaps.char_list()
  var cell = ""
  for word in words.words() {
    cell.add(if rng.chance(0.5) { word.upper_ascii() } else { Text(word) })
    for _ in 0..rng.below(3) { cell.push_char(choices[rng.below(choices.size)]) }
  }

  "\"{cell}\""
}

// Adds columns at any places, with anything in them, and rows that have nothing else.
fn with_own_columns(edit rng: Rng, file: Str, note: Str) -> Text {
  var rows = file.lines().map(line => line.split(',').map(cell => Text(cell)))
  for _ in 0..rng.below(4) {
    rows.insert(rng.between(1, rows.size), List.filled(rows[0].size, Text("")))
  }

  headings = ["notes", "Notes", "series", "game total"]
  cells: List<Text> = ["", "0", "A", "\"{note.replace("\"", "\"\"")}\""]
  for _ in 0..rng.between(1, 4) {
    column = rng.between(0, rows[0].size)
    rows[0].insert(column, headings[rng.below(headings.size)])
    for edit row in rows[1..] { row.insert(column, cells[rng.below(cells.size)]) }
  }

  rows.map(row => row.join(",")).join("\n")
}

test "how headings and rule names are spaced makes no difference" (seed: u64) with scenarios {
  var rng = random.new(seed)
  with_league(example, () => {
    expected = run_command("l").stdout
    for file in LeagueFile.all {
      var lines = List<Text>()
      for at, line in example.text(file).lines() {
        var cells = line.split(',').map(cell => Text(cell))
        for column in 0..cells.size {
          if at == 0 or (file is :rules and column == 0) {
            cells[column] = retyped(edit rng, cells[column])
          }
        }

        lines.push(cells.join(","))
      }

      write_file(file.path, lines.join("\n"))
    }

    expect run_command("l") == CommandResult { stdout: expected }
  })
}

test "a secretary's own columns may share a heading, or be filled in below the last row"
    with scenarios {
  with_league(example, () => {
    expected = run_command("l").stdout
    write_file(
      "l/scores.csv",
      each(
        example.scores.replace("game 3\n", "game 3,split,split\n"),
        example.scores.replace("game 3\n", "game 3,series\n") + ",,,,,,0\n",
      ),
    )
    expect run_command("l") == CommandResult { stdout: expected }
  })
}

test "columns with other headings make no difference" (terms: Terms, seed: u64, note: Text)
    with scenarios {
  var rng = random.new(seed)
  league = drawn.part_way(edit rng, drawn.whole_season(edit rng, terms))
  allowed_note = if model_reader.may_hide_rows(note) { note.replace(",", ";") } else { note }
  with_league(example, () => {
    for (name, text) in league.files() {
      write_file("l/{name}", with_own_columns(edit rng, text, allowed_note))
    }

    expect_report(league)
  })
}

test "a direction mark that's in every file changes nothing in the report" with scenarios {
  (sample, team) = each((example, "Alley Cats"), (example, "Split Ends"), (byes, "Hares"))
  mark = each("\u{200f}", "\u{200e}", "\u{61c}")
  with_league(sample, () => {
    expected = run_command("l").stdout
    for file in LeagueFile.all {
      write_file(file.path, sample.text(file).replace(team, team + mark))
    }

    expect run_command("l") == CommandResult { stdout: expected }
  })
}
