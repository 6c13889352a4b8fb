// Ways of typing the files that make no difference to the report.
import random { Rng }
import server/scenarios { CommandResult, run_command, write_file }
import ../drawn
import ../model { Terms }
import ../model_reader
import ./harness { expect_report, with_league }
import ./sample_leagues { LeagueFile, Sample, byes, example }

// Every character that Unicode counts as a space, and the underscore.
const gaps = "_ \t\n\u{b}\u{c}\r\u{85}\u{a0}\u{1680}\u{2000}\u{2001}\u{2002}\u{2003}\u{2004}"
  + "\u{2005}\u{2006}\u{2007}\u{2008}\u{2009}\u{200a}\u{2028}\u{2029}\u{202f}\u{205f}\u{3000}"

// Returns a quoted cell with the same words, in any case and with any gaps.
fn retyped(edit rng: Rng, words: Str) -> Text {
  choices = gaps.char_list()
  var cell = ""
  for word in words.words() {
    cell.add(if rng.chance(0.5) { word.upper_ascii() } else { Text(word) })
    for _ in 0..rng.below(3) { cell.push_char(choices[rng.below(choices.size)]) }
  }

  "\"{cell}\""
}

// Adds columns at any places, with anything in them, and rows that have nothing else.
fn with_own_columns(edit rng: Rng, file: Str, note: Str) -> Text {
  var rows = file.lines().map(line => line.split(',').map(cell => Text(cell)))
  for _ in 0..rng.below(4) {
    rows.insert(rng.between(1, rows.size), List.filled(rows[0].size, Text("")))
  }

  headings = ["notes", "Notes", "series", "game total"]
  cells: List<Text> = ["", "0", "A", "\"{note.replace("\"", "\"\"")}\""]
  for _ in 0..rng.between(1, 4) {
    column = rng.between(0, rows[0].size)
    rows[0].insert(column, headings[rng.below(headings.size)])
    for edit row in rows[1..] { row.insert(column, cells[rng.below(cells.size)]) }
  }

  rows.map(row => row.join(",")).join("\n")
}

test "how headings and rule names are spaced makes no difference" (seed: u64) with scenarios {
  var rng = random.new(seed)
  with_league(example, () => {
    expected = run_command("l").stdout
    for file in LeagueFile.all {
      var lines = List<Text>()
      for at, line in example.text(file).lines() {
        var cells = line.split(',').map(cell => Text(cell))
        for column in 0..cells.size {
          if at == 0 or (file is :rules and column == 0) {
            cells[column] = retyped(edit rng, cells[column])
          }
        }

        lines.push(cells.join(","))
      }

      write_file(file.path, lines.join("\n"))
    }

    expect run_command("l") == CommandResult { stdout: expected }
  })
}

test "a secretary's own columns may share a heading, or be filled in below the last row"
    with scenarios {
  with_league(example, () => {
    expected = run_command("l").stdout
    write_file(
      "l/scores.csv",
      each(
        example.scores.replace("game 3\n", "game 3,split,split\n"),
        example.scores.replace("game 3\n", "game 3,series\n") + ",,,,,,0\n",
      ),
    )
    expect run_command("l") == CommandResult { stdout: expected }
  })
}

test "columns with other headings make no difference" (terms: Terms, seed: u64, note: Text)
    with scenarios {
  var rng = random.new(seed)
  league = drawn.part_way(edit rng, drawn.whole_season(edit rng, terms))
  allowed_note = if model_reader.may_hide_rows(note) { note.replace(",", ";") } else { note }
  with_league(example, () => {
    for (name, text) in league.files() {
      write_file("l/{name}", with_own_columns(edit rng, text, allowed_note))
    }

    expect_report(league)
  })
}

test "a direction mark that's in every file changes nothing in the report" with scenarios {
  (sample, team) = each((example, "Alley Cats"), (example, "Split Ends"), (byes, "Hares"))
  mark = each("\u{200f}", "\u{200e}", "\u{61c}")
  with_league(sample, () => {
    expected = run_command("l").stdout
    for file in LeagueFile.all {
      write_file(file.path, sample.text(file).replace(team, team + mark))
    }

    expect run_command("l") == CommandResult { stdout: expected }
  })
}

test "a spreadsheet's export is read, with its byte-order marks and line endings" with scenarios {
  typed = Sample {
    ..example,
    rules: example.rules.replace("absent penalty", "Absent_Penalty"),
    scores: """
      Week,TEAM, Bowler ,Game_1,GAME 2,game3,Game total
      1,Alley Cats,Ann Lee,171,158,180
      1,Alley Cats,Raj Patel,139,150,128
      1,Pin Pals,Bob Novak,192,175,201
      ,,,,,,
      1,Pin Pals,ZOË MARSH,119,131,104
      1,Split Ends,Carla Diaz,224,198,236
      1, split ends ,"TOM OKAFOR",a,a,A,0
      1,Spare Parts,Dee Walsh,140,122,137
      1,Spare Parts,Ken Ito,168,190,181
      2,Alley Cats,Ann Lee,162,177,169
      2,Alley Cats,Raj Patel,A,155,147
      2,Split Ends,Carla Diaz,205,217,190
      2,Split Ends,Tom Okafor,149,163,158
      2,Pin Pals,Bob Novak,180,204,186
      2,Pin Pals,Zoë Marsh,127,115,133
      2,Spare Parts,Dee Walsh,129,145,118
      2,Spare Parts,Sam Reed,166,152,171

      """,
  }

  with_league(typed, () => {
    for file in LeagueFile.all {
      write_file(file.path, "\u{feff}" + typed.text(file).replace("\n", "\r\n"))
    }

    expect run_command("l -w 1") == CommandResult {
      stdout: """
        WEEK 1
        Handicap: 90% of 210. Absent (a): average less 10. Points: 2 a game, 1 a series.

        STANDINGS
        Place  Team         Won  Lost  Pins
        1      Alley Cats     6     1  1229
        2      Split Ends     5     2  1240
        3      Spare Parts    2     5  1235
        4      Pin Pals       1     6  1222

        MATCH: Alley Cats 6, Pin Pals 1
        Alley Cats   Avg  Hcp  Game 1  Game 2  Game 3  Series
          Ann Lee    165   40     171     158     180     509
          Raj Patel  142   61     139     150     128     417
          Handicap                101     101     101     303
          Total                   411     409     409    1229
          Points                    1       2       2       1

        Pin Pals     Avg  Hcp  Game 1  Game 2  Game 3  Series
          Bob Novak  188   19     192     175     201     568
          Zoë Marsh  120   81     119     131     104     354
          Handicap                100     100     100     300
          Total                   411     406     405    1222
          Points                    1       0       0       0

        MATCH: Split Ends 5, Spare Parts 2
        Split Ends    Avg  Hcp  Game 1  Game 2  Game 3  Series
          Carla Diaz  214    0     224     198     236     658
          Tom Okafor  151   53    a141    a141    a141     423
          Handicap                  53      53      53     159
          Total                    418     392     430    1240
          Points                     2       0       2       1

        Spare Parts   Avg  Hcp  Game 1  Game 2  Game 3  Series
          Dee Walsh   133   69     140     122     137     399
          Ken Ito     176   30     168     190     181     539
          Handicap                  99      99      99     297
          Total                    407     411     417    1235
          Points                     0       2       0       0

        AVERAGES AND HANDICAPS FOR THE NEXT WEEK
        Team         Bowler      Games  Pins  Avg  Hcp
        Alley Cats   Ann Lee         3   509  169   36
        Alley Cats   Raj Patel       3   417  139   63
        Pin Pals     Bob Novak       3   568  189   18
        Pin Pals     Zoë Marsh       3   354  118   82
        Split Ends   Carla Diaz      3   658  219    0
        Split Ends   Tom Okafor      0     0  151   53
        Spare Parts  Dee Walsh       3   399  133   69
        Spare Parts  Ken Ito         3   539  179   27
        (sub)        Sam Reed        0     0  160   45

        """,
    }
  })
}
