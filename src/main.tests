// These tests run the real main on a simulated machine, with the example league in the folder l/.
import printf
import random { Rng }
import server/scenarios { CommandResult, run_command, start_command, write_file }
import ./command/harness {
  expect_refusal, expect_report, expect_scores_refusal, run_single_spaced, with_league,
  write_league,
}
import ./command/sample_leagues { LeagueFile, Sample, all_samples, byes, example, ties }
import ./drawn
import ./model { Card, Fixture, League, Member, Terms }
import ./model_reader

fn scores_before(week: Int) -> Text { example.scores.cut_text("\n{week},").0 + "\n" }

test "the report is for the latest week with scores" with scenarios {
  with_league(example, () => {
    latest = run_command("l")
    expect latest.stdout.starts_with("WEEK 2\n")
    expect latest == CommandResult { stdout: run_command("l --week 2").stdout }
  })
}

test "an old week's report is the same as it was at the time" with scenarios {
  with_league(example, () => {
    looking_back = run_command("l -w 1")
    write_file("l/scores.csv", scores_before(2))
    expect run_command("l") == CommandResult { stdout: looking_back.stdout }
  })
}

test "before the season, the report has the starting handicaps" with scenarios {
  with_league(example, () => {
    write_file("l/scores.csv", scores_before(1))
    text = run_command("l").stdout
    expect text.starts_with("BEFORE THE SEASON\n")
    expect text.contains("Ann Lee         0     0  165   40\n")
  })
}

test "moving a bowler to another team changes no old result" with scenarios {
  with_league(example, () => {
    before = run_command("l").stdout
    write_file("l/roster.csv", example.roster.replace("Alley Cats,Raj", "Pin Pals,Raj"))
    expect run_command("l").stdout.cut_text("MATCH").0 == before.cut_text("MATCH").0
  })
}

test "a mistake in the files exits with 1, and prints no report" with scenarios {
  with_league(example, () => {
    expect run_command("l --week 3")
      == CommandResult { exit_code: 1, stderr: "league: scores.csv: week 3 has no scores\n" }

    write_file("l/scores.csv", example.scores.replace("Ken Ito", "Ken Itoh"))
    expect run_command("l") == CommandResult {
      exit_code: 1,
      stderr: "league: scores.csv, line 9: roster.csv has no bowler called \"Ken Itoh\"\n",
    }

    write_file("l/roster.csv", ['Z', 'o', 0xeb])
    expect run_command("l") == CommandResult {
      exit_code: 1,
      stderr: "league: roster.csv: this isn't UTF-8, so save it as CSV UTF-8\n",
    }
  })
}

test "a missing file or a wrong option exits with 2" with scenarios {
  with_league(example, () => {
    expect run_command("x")
      == CommandResult { exit_code: 2, stderr: "league: \"x/rules.csv\": no such file or folder\n" }
    expect run_command("").exit_code == 2
    expect run_command("l --week 0").exit_code == 2
  })
}

test "a reader that goes away ends the tool with 141" with scenarios {
  with_league(example, () => {
    process = start_command("l")
    process.close_output()
    expect process.wait_for_exit(1m) == 141
  })
}

test "every week's whole report matches a plain model" (terms: Terms, seed: u64) with scenarios {
  var rng = random.new(seed)
  whole = drawn.whole_season(edit rng, terms)
  by_pins = [whole, drawn.part_way(edit rng, whole)]
  leagues = by_pins.flat_map(league => [league, League { ..league, by_scratch: true }])
  with_league(
    example,
    () => for league in leagues {
      write_league(league)
      expect_report(league)
      for week in Set.of(league.cards.map(card => card.week)) {
        expect run_single_spaced("l --week {week}") == CommandResult { stdout: league.report(week) }
      }
    },
  )
}

// The text of each match or bye that has scores, from the report of its week.
fn printed_matches(league: League) -> List<Text> {
  var matches = List<Text>()
  for week in Set.of(league.cards.map(card => card.week)) {
    text = run_command("l --week {week}").stdout.cut_text("AVERAGES").0
    for section in text.replace("BYE: ", "MATCH: bye for ").split_text("MATCH: ").list()[1..] {
      if not section.contains("no scores yet") { matches.push("week {week}: {section}") }
    }
  }

  matches
}

// The secretary enters matches in batches, often out of turn, and takes back a batch that's
// refused. The new rows land anywhere among the old ones.
test "adding rows to an accepted file changes no old match" (terms: Terms, seed: u64)
    with scenarios {
  var rng = random.new(seed)
  whole = drawn.whole_season(edit rng, terms)
  var batches = List.filled_by(6, _ => {
    week = rng.between(0, whole.latest_week())
    whole.fixtures.filter(each => each.week <= week and rng.chance(0.7))
  })

  batches.push(whole.fixtures)

  with_league(example, () => {
    var entered = List<Fixture>(), old_matches = List<Text>()
    for batch in batches {
      league = drawn.scored_for(whole, entered + batch)
      write_league(league)
      if run_command("l").exit_code != 0 {
        expect league.has_gap()
        expect_scores_refusal("has no scores, but week {league.latest_week()} does")
        continue
      }

      matches = printed_matches(league)
      for old_match in old_matches { expect matches.has(old_match) }
      expect not league.has_gap()
      entered += batch
      old_matches = matches
    }

    expect old_matches.size == whole.fixtures.size
  })
}

// The proof supposes a fixed roster and schedule, but in a real season both grow.
test "later weeks' matchups and new bowlers change no old match" (terms: Terms, seed: u64)
    with scenarios {
  var rng = random.new(seed)
  var league = drawn.whole_season(edit rng, terms)
  week = rng.between(0, league.latest_week())
  fixtures = league.fixtures.filter(each => each.week <= week)
  so_far = League { ..drawn.scored_for(league, fixtures), fixtures }
  with_league(example, () => {
    write_league(so_far)
    old_matches = printed_matches(so_far)
    expect old_matches.size == fixtures.size

    var teams: List<Text?> = [none, "T0"]
    teams.grow_by(league.team_size, "Latecomers")
    for at, team in teams {
      newcomer = Member { name: "New {at}", team, starting: rng.between(0, 300) }
      league.members.insert(rng.between(0, league.members.size), newcomer)
    }

    write_league(league)
    matches = printed_matches(league)
    for old_match in old_matches { expect matches.has(old_match) }
  })
}

type RowMistake =
  | missing_row
  | missing_team
  | repeated_row
  | repeated_name
  | extra_bowler
  | missing_game
  | impossible_game
  | unscheduled_week

// Makes the mistake at the card in position `at`, and returns a part of the message that it should
// get. Returns none if that leaves a possible league, as when the latest week's bye loses all its
// rows.
fn make_mistake(edit league: League, mistake: RowMistake, at: Size, edit rng: Rng) -> Text? {
  card = copy league.cards[at]
  fixture = league.fixtures.first_where(each => each.has(card)) else panic("a card has a match")
  match mistake {
    :missing_row => {
      league.cards.remove(at)
      if not league.is_bowled(fixture) { return gap_message(league, fixture) }
      "{card.team} has {league.team_size - 1} bowler"
    }
    :missing_team => {
      league.cards.retain(other => not (fixture.has(other) and other.team == card.team))
      if not league.is_bowled(fixture) { return gap_message(league, fixture) }
      "{card.team} has 0 bowlers"
    }
    :repeated_row => {
      league.cards.insert(rng.between(0, league.cards.size), card)
      "{card.bowler} is already in this match"
    }
    :repeated_name => {
      others = league.cards.filter(other => fixture.has(other) and other != card)
      if others.is_empty() { return none }  // A team of one has a bye.
      league.cards[at].bowler = others[rng.below(others.size)].bowler
      "{league.cards[at].bowler} is already in this match"
    }
    :extra_bowler => {
      league.members.push(Member { name: "Guest", team: none, starting: 150 })
      league.cards.insert(rng.between(0, league.cards.size), Card { ..card, bowler: "Guest" })
      "{card.team} has {league.team_size + 1} bowlers"
    }
    :missing_game => {
      _ = league.cards[at].games.pop()
      "line {at + 2}: the game {league.games} column has \"\""
    }
    :impossible_game => {
      (game, pins) = (rng.below(league.games), [-1, 301][rng.below(2)])
      league.cards[at].games[game] = pins
      "line {at + 2}: the game {game + 1} column has \"{pins}\""
    }
    :unscheduled_week => {
      league.cards[at].week = 99
      "line {at + 2}: {card.team} has no match in week 99"
    }
  }
}

fn gap_message(league: League, bye: Fixture) -> Text? {
  if not league.has_gap() { return none }
  team = if bye.home == "BYE" { bye.away } else { bye.home }
  "week {bye.week}'s bye for {team} has no scores, but week {league.latest_week()} does"
}

test "any one mistake in a league's scores is reported" (terms: Terms, seed: u64) with scenarios {
  var rng = random.new(seed)
  league = drawn.part_way(edit rng, drawn.whole_season(edit rng, terms))
  if league.cards.is_empty() { return }
  with_league(
    example,
    () => for mistake in RowMistake.all {
      var mistaken = copy league
      reason = make_mistake(edit mistaken, mistake, rng.below(league.cards.size), edit rng)
      write_league(mistaken)
      if reason is some(message) { expect_scores_refusal(message) } else { expect_report(mistaken) }
    },
  )
}

// Changes one byte of a file, or cuts the file short there. If the files still make a league, the
// report has to be that league's.
fn check_damaged(sample: Sample, file: LeagueFile, at: Size, new_byte: u8?) {
  var files = LeagueFile.all.map(each => copy sample.text(each).bytes)
  edit damaged = files[Int(file)]
  if new_byte is some(byte) { damaged[at] = byte } else { damaged.truncate(at) }
  for each_file in LeagueFile.all { write_file(each_file.path, files[Int(each_file)]) }

  run = run_single_spaced("l")
  if model_reader.read(files[0], files[1], files[2], files[3]) is some(league) {
    expected = printf.replace_control_chars(league.report(league.latest_week()))
    expect run == CommandResult { stdout: model.single_spaced(expected) }
  } else {
    expect run.exit_code == 1 and run.stdout == "" and run.stderr.contains(".csv")
  }
}

test "a damaged file gets the right report or a message, and never a crash" (
  file: LeagueFile,
  position: u16,
  new_byte: u8?,
) with scenarios {
  with_league(
    example,
    () => for sample in all_samples {
      check_damaged(sample, file, Int(position) % sample.text(file).size, new_byte)
    },
  )
}

// Few random bytes leave a league that can be read, but these often do.
test "a likely typo at any place gets the right report or a message" with scenarios {
  set_time_limit(120s)
  (sample, file) = (each(all_samples), each(LeagueFile.all))
  typo: u8? = each(none, '0', '1', '2', 'a', ' ', ',', '\n')
  with_league(
    example,
    () => for at in 0..sample.text(file).size { check_damaged(sample, file, at, typo) },
  )
}

// Every character that Unicode counts as a space, and the underscore.
const gaps = "_ \t\n\u{b}\u{c}\r\u{85}\u{a0}\u{1680}\u{2000}\u{2001}\u{2002}\u{2003}\u{2004}"
  + "\u{2005}\u{2006}\u{2007}\u{2008}\u{2009}\u{200a}\u{2028}\u{2029}\u{202f}\u{205f}\u{3000}"

// Returns a quoted cell with the same words, in any case and with any gaps.
fn retyped(edit rng: Rng, words: Str) -> Text {
  choices = gaps.char_list()
  var cell = ""
  for word in words.words() {
    cell.add(if rng.chance(0.5) { word.upper_ascii() } else { Text(word) })
    for _ in 0..rng.below(3) { cell.push_char(choices[rng.below(choices.size)]) }
  }

  "\"{cell}\""
}

test "how headings and rule names are spaced makes no difference" (seed: u64) with scenarios {
  var rng = random.new(seed)
  with_league(example, () => {
    expected = run_command("l").stdout
    for file in LeagueFile.all {
      var lines = List<Text>()
      for at, line in example.text(file).lines() {
        var cells = line.split(',').map(cell => Text(cell))
        for column in 0..cells.size {
          if at == 0 or (file is :rules and column == 0) {
            cells[column] = retyped(edit rng, cells[column])
          }
        }

        lines.push(cells.join(","))
      }

      write_file(file.path, lines.join("\n"))
    }

    expect run_command("l") == CommandResult { stdout: expected }
  })
}

test "a secretary's own columns may share a heading, or be filled in below the last row"
    with scenarios {
  with_league(example, () => {
    expected = run_command("l").stdout
    write_file(
      "l/scores.csv",
      each(
        example.scores.replace("game 3\n", "game 3,split,split\n"),
        example.scores.replace("game 3\n", "game 3,series\n") + ",,,,,,0\n",
      ),
    )
    expect run_command("l") == CommandResult { stdout: expected }
  })
}

// Adds columns at any places, with anything in them, and rows that have nothing else.
fn with_own_columns(edit rng: Rng, file: Str, note: Str) -> Text {
  var rows = file.lines().map(line => line.split(',').map(cell => Text(cell)))
  for _ in 0..rng.below(4) {
    rows.insert(rng.between(1, rows.size), List.filled(rows[0].size, Text("")))
  }

  headings = ["notes", "Notes", "series", "game total"]
  cells: List<Text> = ["", "0", "A", "\"{note.replace("\"", "\"\"")}\""]
  for _ in 0..rng.between(1, 4) {
    column = rng.between(0, rows[0].size)
    rows[0].insert(column, headings[rng.below(headings.size)])
    for edit row in rows[1..] { row.insert(column, cells[rng.below(cells.size)]) }
  }

  rows.map(row => row.join(",")).join("\n")
}

test "columns with other headings make no difference" (terms: Terms, seed: u64, note: Text)
    with scenarios {
  var rng = random.new(seed)
  league = drawn.part_way(edit rng, drawn.whole_season(edit rng, terms))
  allowed_note = if model_reader.may_hide_rows(note) { note.replace(",", ";") } else { note }
  with_league(example, () => {
    for (name, text) in league.files() {
      write_file("l/{name}", with_own_columns(edit rng, text, allowed_note))
    }

    expect_report(league)
  })
}

fn zeros_message(line: Int, team: Str, week: Int, kind: Str) -> Text {
  "scores.csv, line {line}: every score for {team} in this {kind} of week {week} is 0. "
    + "Enter A for an absence, or leave out a match that isn't bowled yet"
}

test "zeros that hold a place for next week's match are refused" with scenarios {
  with_league(example, () => {
    write_file(
      "l/scores.csv",
      example.scores + """
        3,Alley Cats,Ann Lee,0,0,0
        3,Alley Cats,Raj Patel,0,0,0
        3,Spare Parts,Dee Walsh,0,0,0
        3,Spare Parts,Ken Ito,0,0,0
        """,
    )
    expect_refusal(zeros_message(18, "Alley Cats", 3, "match"))
  })
}

test "a bye whose only score is a 0 is refused" with scenarios {
  with_league(byes, () => {
    write_file("l/scores.csv", byes.scores + "3,Foxes,Cal,0,A,A\n3,Foxes,Dan,A,A,A\n")
    expect_refusal(zeros_message(14, "Foxes", 3, "bye"))
  })
}

// The league is refused for the model's first slip, or else gets the model's report.
fn expect_slip_or_report(league: League) {
  write_league(league)
  if league.members.find_where(member => league.is_on_stray_team(member)) is some(at) {
    team = league.members[at].team else panic("the member has a team")
    expect_refusal(stray_team_message(at + 2, team, league.team_size))
  } else if league.cards.find_where(card => league.holds_a_place(card)) is some(at) {
    card = league.cards[at]
    kind = if card.opponent == "BYE" { "bye" } else { "match" }
    expect_refusal(zeros_message(at + 2, card.team, card.week, kind))
  } else if league.cards.find_where(card => league.borrows_absentee(card)) is some(at) {
    Card { week, bowler, .. } = league.cards[at]
    own_team = league.member(bowler).team else panic("a borrowed absentee has a team")
    expect_refusal(absentee_message(at + 2, bowler, own_team, week))
  } else {
    expect_report(league)
  }
}

test "a 0 counts if its team knocked down a pin in that match" (terms: Terms, seed: u64)
    with scenarios {
  var rng = random.new(seed)
  league = drawn.whole_season(edit rng, terms)
  if league.cards.is_empty() { return }
  with_league(
    example,
    () => for _ in 0..3 {
      expect_slip_or_report(drawn.with_low_scores(edit rng, league))
    },
  )
}

fn swallowed_message(file: Str, line: Int) -> Text {
  "{file}, line {line}: a cell in this row has both a line break and a comma, "
    + "so it may be hiding other rows. Look for a stray \""
}

// Adds a notes column, with a ditto mark on each of these lines.
fn with_ditto_marks(file: Str, lines: [Int]) -> Text {
  var text = ""
  for at, row in file.lines() {
    note = if lines.has(at + 1) { "\"" } else if at == 0 { "notes" } else { "" }
    text += "{row},{note}\n"
  }

  text
}

test "ditto marks around a week's scores are refused" with scenarios {
  with_league(example, () => {
    write_file("l/scores.csv", with_ditto_marks(example.scores, [9, 17]))
    expect_refusal(swallowed_message("scores.csv", 9))
  })
}

test "ditto marks around the tiebreak are refused" with scenarios {
  with_league(example, () => {
    write_file("l/rules.csv", with_ditto_marks(example.rules + "tiebreak,scratch pins", [8, 9]))
    expect_refusal(swallowed_message("rules.csv", 8))
  })
}

test "ditto marks on any two lines of any file are refused" with scenarios {
  (file, ending) = (each(LeagueFile.all), each("\n", "\r\n"))
  with_league(
    example,
    () => for last in 2..=example.text(file).lines().size {
      for first in 1..last {
        write_file(
          file.path,
          with_ditto_marks(example.text(file), [first, last]).replace("\n", ending),
        )
        expect_refusal(swallowed_message(file.path.trim_prefix("l/"), first))
      }
    },
  )
}

fn absentee_message(line: Int, who: Str, own_team: Str, week: Int) -> Text {
  "scores.csv, line {line}: {who} bowled for their own team, {own_team}, in week {week}, "
    + "so they can't be another team's absentee"
}

test "someone who bowled for their own team that week can't be another's absentee" with scenarios {
  with_league(example, () => {
    write_file("l/scores.csv", example.scores.replace("Sam Reed,166,152,171", "Carla Diaz,A,A,A"))
    expect_refusal(absentee_message(17, "Carla Diaz", "Split Ends", 2))
  })
}

test "a team's own absentee is accepted, even after changing teams" with scenarios {
  with_league(example, () => {
    write_file("l/scores.csv", example.scores.replace("Sam Reed,166,152,171", "Ken Ito,A,A,A"))
    team = each("Spare Parts", "Split Ends", "")
    write_file("l/roster.csv", example.roster.replace("Spare Parts,Ken", "{team},Ken"))
    expect run_command("l").stdout.contains("MATCH: Pin Pals 7, Spare Parts 0\n")
  })
}

test "anyone may be an absentee, unless they bowled for their own team that week" (
  terms: Terms,
  seed: u64,
) with scenarios {
  var rng = random.new(seed)
  league = drawn.whole_season(edit rng, terms)
  if league.cards.is_empty() { return }
  with_league(
    example,
    () => for _ in 0..3 { expect_slip_or_report(drawn.with_absentee(edit rng, league)) },
  )
}

fn stray_team_message(line: Int, team: Str, team_size: Int) -> Text {
  "roster.csv, line {line}: the team \"{team}\" is in no matchup, and has fewer than {team_size} bowlers. "
    + "Check its spelling, or give it a matchup in matchups.csv"
}

test "a slip in a team's name on the roster is refused" with scenarios {
  // The message makes the direction mark visible.
  (team, typed, shown) = each(
    ("Alley Cats", "Ally Cats", "Ally Cats"),
    ("Alley Cats", "Alley Cats\u{200f}", `Alley Cats\xe2\x80\x8f`),
    ("Işık", "IŞIK", "IŞIK"),
  )
  with_league(example, () => {
    for file in LeagueFile.all {
      write_file(
        file.path,
        example.text(file)
          .replace("Alley Cats", team)
          .replace("{team},Raj Patel,142", "{typed},Raj Patel,142"),
      )
    }

    expect_refusal(stray_team_message(3, shown, 2))
  })
}

// Members move one at a time to two new teams, until their old ones are down to a single member.
test "a team needs a matchup or enough bowlers, once there are matchups" (terms: Terms, seed: u64)
    with scenarios {
  var rng = random.new(seed)
  var league = drawn.whole_season(edit rng, terms)
  if rng.chance(0.2) { league = League { ..league, fixtures: [], cards: [] } }
  with_league(
    example,
    () => for _ in 0..6 {
      at = rng.below(league.members.size)
      if league.members.count(each => each.team == league.members[at].team) > 1 {
        league.members[at].team = "Typo {rng.below(2)}"
        expect_slip_or_report(league)
      }
    },
  )
}

test "a league that comes close to each slip gets its report" with scenarios {
  with_league(ties, () => {
    write_file("l/rules.csv", ties.rules.cut_text("tiebreak").0)
    write_file(
      "l/roster.csv",
      """
        team,bowler,starting average
        Owls,Ann,150
        Owls,Bea,160
        Foxes,Cal,180
        Hares,Dan,170
        Hares,Eve,140
        """,
    )
    write_file("l/matchups.csv", "week,team,opponent\n1,Owls,Foxes\n")
    write_file(
      "l/scores.csv",
      """
        week,team,bowler,game 1,game 2,notes
        1,Owls,Ann,0,0,"hurt her wrist
        fouled"
        1,Owls,Bea,200,300,
        1,Foxes,Cal,170,180,"late, paid"
        1,Foxes,Dan,A,A,
        """,
    )
    expect run_command("l") == CommandResult {
      stdout: """
        WEEK 1
        Handicap: 100% of 200. Absent (a): average less 10. Points: 2 a game, 1 a series.

        STANDINGS
        Place  Team   Won  Lost  Pins
        1      Foxes    4     1   770
        2      Owls     1     4   680
        3      Hares    0     0     0

        MATCH: Owls 1, Foxes 4
        Owls         Avg  Hcp  Game 1  Game 2  Series
          Ann        150   50       0       0       0
          Bea        160   40     200     300     500
          Handicap                 90      90     180
          Total                   290     390     680
          Points                    0       1       0

        Foxes        Avg  Hcp  Game 1  Game 2  Series
          Cal        180   20     170     180     350
          Dan (sub)  170   30    a160    a160     320
          Handicap                 50      50     100
          Total                   380     390     770
          Points                    2       1       1

        AVERAGES AND HANDICAPS FOR THE NEXT WEEK
        Team   Bowler  Games  Pins  Avg  Hcp
        Owls   Ann         2     0    0  200
        Owls   Bea         2   500  250    0
        Foxes  Cal         2   350  175   25
        Hares  Dan         0     0  170   30
        Hares  Eve         0     0  140   60

        """,
    }
  })
}

test "a direction mark that's in every file changes nothing in the report" with scenarios {
  (sample, team) = each((example, "Alley Cats"), (example, "Split Ends"), (byes, "Hares"))
  mark = each("\u{200f}", "\u{200e}", "\u{61c}")
  with_league(sample, () => {
    expected = run_command("l").stdout
    for file in LeagueFile.all {
      write_file(file.path, sample.text(file).replace(team, team + mark))
    }

    expect run_command("l") == CommandResult { stdout: expected }
  })
}
