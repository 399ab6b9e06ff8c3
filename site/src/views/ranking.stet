// Every combination of lows and highs, from the best prediction to the worst.
import fields
import extra/data_table
import extra/data_table/pagination
import ../rules/combination { Combination }
import ../rules/numbers { Precision }
import ../rules/plan { Plan }
import ../rules/prediction { Candidate }
import ./levels { Level, Levels, factor_of, level_columns }

data Row { rank: Int, levels: Levels }
Row is fields.Fields

pub view Ranking(candidates: [Candidate], plan: Plan, precision: Precision, on.pick: Combination) {
  var query = data_table.Query { page_size: 8 }

  live rows = List.filled_by(candidates.size, rank => Row {
    rank,
    levels: Levels.of(candidates[rank].combination),
  })

  live columns = [data_table.column("rank", "Predicted", sortable: false)]
    + level_columns(plan.settings, sortable: false)
  live table =
    data_table.table(@rows, row => "{row.rank}", @columns, @query, on.query: @query = value)

  <h3>"Every combination, {plan.goal.name} first"</h3>
  <data_table.Table table={@table} label="Combinations" cards={false} class="runs ranking">
    view cell(row, field) {
      candidate = candidates[row.rank]
      if factor_of(field) is some(factor) {
        <Level setting={plan.settings[factor]} is_high={candidate.combination.is_high(factor)}/>
      } else {
        <span class="predicted">
          <button
            class="link"
            data-tip="Set the dials to this"
            on.click={on.pick(candidate.combination)}
          >
            {precision.plain(candidate.prediction.value)}
          </button>
          " "
          if not candidate.prediction.is_settled() {
            <small class="unsettled" data-tip={why_unsure(candidate.is_tried)}>"unsure"</small>
          } else if candidate.is_tried {
            <small class="muted">"tried"</small>
          } else {
            <small>"untried"</small>
          }
        </span>
      }
    }
  </data_table.Table>
  if @table.page_count > 1 {
    <pagination.Pagination
      page={@query.page}
      page_count={@table.page_count}
      on.change={@query = @query.with_page(value)}
    />
  }
}

table why_unsure(is_tried: Bool) -> Str {
  true  => "It was tried in a later batch, and depends on effects that are mixed with a shift"
  false => "It's untried, and depends on mixed effects"
}
