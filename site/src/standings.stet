// A game's scores: the group's, each round's and each player's.
import fields
import extra/data_table
import ../../share/round_state { Sight }
import ../../src/game_view { GameView, Standing }
import ../../src/scores { GroupScore }

pub view GroupStats(score: GroupScore) {
  <dl class="stats card">
    <div><dt>"Together"</dt><dd>"{score.points} of {score.possible}"</dd></div>
    <div><dt>"Per round"</dt><dd>{average(score.points, score.rounds).to_fixed(1)}</dd></div>
    <div><dt>"Perfect rounds"</dt><dd>"{score.perfect_rounds}"</dd></div>
  </dl>
}

// A bar for each round that was scored.
pub view RoundBars(rounds: [Sight]) {
  <section class="card stack">
    <h2 class="eyebrow">"Round by round"</h2>
    <ol class="bars" tabindex="0" aria-label="Points in each round">
      for index, round in rounds key index {
        points = round.points else continue
        <li title={round.clue else ""}>
          <b>"{points}"</b>
          <span class="bar" class.perfect={points == 4} style.height="{4 + 20 * points}px"></span>
          <small class="muted">"R{index + 1}"</small>
        </li>
      }
    </ol>
  </section>
}

data Row {
  id: Text,
  name: Text,
  has_left: Bool,
  points: Int,
  rounds: Int,
  clue_points: Int,
  bullseyes: Int,
}

Row is fields.Fields

fn Row.new(standing: Standing) -> Row {
  Row {
    id: standing.id,
    name: standing.name,
    has_left: standing.has_left,
    points: standing.tally.points,
    rounds: standing.tally.rounds,
    clue_points: standing.tally.clue_points,
    bullseyes: standing.tally.bullseyes,
  }
}

pub view StandingsTable(game: GameView) {
  live columns = [
    data_table.column("name", "Player"),
    data_table.column("points", "Points", numeric: true),
    data_table.column("rounds", "Rounds", numeric: true),
    data_table.column("clue_points", "Points as giver", numeric: true),
    data_table.column("bullseyes", "Bullseyes", numeric: true),
  ]
  live rows = game.standings.map(standing => Row(standing))
  live table = data_table.table(@rows, row => row.id, @columns, default_sort: "-points")

  <section class="card stack">
    <h2 class="eyebrow">"Standings"</h2>
    <data_table.Table table={@table} label="Standings">
      view cell(row, field) {
        "{@table.cell_text(row, field)}"
        if field == "name" and row.has_left { " " <span class="badge left">"Left"</span> }
      }
    </data_table.Table>

    // With those who have left, there can be more rows than a page holds.
    if @table.page_count > 1 { <data_table.Footer table={@table}/> }
    <p class="muted">
      "Each of a trio gets its round's points. A bullseye is a target that you ranked first."
    </p>
  </section>
}

pub fn average(sum: Int, count: Int) -> F64 {
  if count == 0 { 0.0 } else { F64(sum) / F64(count) }
}
