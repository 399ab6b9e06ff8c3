// The run sheet, where results are typed.
import browser
import fields
import icons { Icon }
import extra/data_table
import extra/data_table/clipboard_text
import widgets/toasts
import ../notebook
import ../rules/experiment { Experiment }
import ../rules/numbers
import ../rules/plan { heading }
import ../rules/sheet { Run }
import ./levels { Level, Levels, factor_of, level_columns }

// What the table sorts by. Each cell looks its run up by `number`.
data SortKeys { number: Int, batch: Int, levels: Levels, result: F64? }
SortKeys is fields.Fields

fn results_of(experiment: Experiment) -> List<F64?> {
  experiment.sheet.runs.map(run => run.observation()?.value)
}

// A run that was added after `results` were taken sorts as a blank.
fn sort_keys(experiment: Experiment, results: [F64?]) -> List<SortKeys> {
  experiment.sheet.runs.map(run => {
    SortKeys {
      number: run.number,
      batch: run.batch,
      levels: Levels.of(run.combination),
      result: results.get(run.number - 1) else none,
    }
  })
}

fn columns_for(experiment: Experiment) -> List<data_table.Column> {
  plan = experiment.plan
  var columns: List<data_table.Column> = [data_table.column("number", "Run")]
  if experiment.sheet.has_several_batches() {
    // Sorting by run puts the batches in order too, and no row then moves when one is started.
    columns.push(data_table.column("batch", "Batch", sortable: false))
  }

  columns.append(level_columns(plan.settings))
  columns.push(data_table.column("result", heading(plan.response, plan.unit), cell_class: "result"))
  columns
}

pub view RunSheet(experiment: Experiment) {
  // While someone works in the table, it's sorted by the results as they were. Otherwise a row
  // could move from under the pointer, and another run would get what they type.
  var held: List<F64?>? = none
  var query = levels.one_page

  live table = data_table.table(
    sort_keys(experiment, @held else results_of(experiment)),
    keys => "{keys.number}",
    columns_for(experiment),
    @query,
    default_sort: "number",
    on.query: sort_by(value),
  )

  fn hold() {
    let_go.stop()
    if @held is none { @held = results_of(experiment) }
  }

  // The focus also leaves on its way from one control to the next, so this waits to see.
  action let_go() {
    restart if running

    await sleep(1ms)
    @held = none
  }

  fn sort_again() {
    if @held is not none { @held = results_of(experiment) }
  }

  fn sort_by(next: data_table.Query) {
    @query = next
    sort_again()
  }

  // The runs as the table is sorted, from `offset` rows below this one to the end. There are none
  // if that's off the sheet.
  fn numbers_from(number: Int, offset: Int = 0) -> List<Int> {
    shown = @table.matching_rows().map(keys => keys.number)
    start = (shown.find(number) else return []) + offset
    if 0 <= start < shown.size { shown[start..].list() } else { [] }
  }

  fn move(number: Int, rows: Int) {
    next = numbers_from(number, offset: rows).first() else return
    sort_again()
    select_result(next)
  }

  <data_table.Table
    table={@table}
    label="Run sheet"
    cards={false}
    class="runs run-sheet pin-first"
    style.--settings={experiment.plan.settings.size}
    on.focusin={hold()}
    on.focusout={let_go()}
  >
    view header(index, column) {
      <data_table.Header
        table={@table}
        index={index}
        column={column}
        data-letter={levels.letter_of(column.field)}
      />
    }

    view cell(keys, field) {
      run = experiment.sheet.runs.get(keys.number - 1) else return
      if factor_of(field) is some(factor) {
        <Level
          setting={experiment.plan.settings[factor]}
          is_high={run.combination.is_high(factor)}
        />
      } else if field == "number" {
        <RunNumber run={run} starts_batch={experiment.sheet.starts_batch(run.number)}/>
      } else if field == "batch" {
        <span class="batch" class.even={run.batch % 2 == 0}>"{run.batch}"</span>
      } else {
        <ResultField
          run={run}
          on.move={move(run.number, value)}
          on.fill={fill_down(numbers_from(run.number), value)}
        />
      }
    }
  </data_table.Table>
}

view RunNumber(run: Run, starts_batch: Bool) {
  live toggle = if starts_batch {
    "Join batch {run.batch} to batch {run.batch - 1}"
  } else {
    "Start a batch at run {run.number}"
  }

  <div class="run">
    <span class="run-number" class.follow-up={run.round > 1}>"{run.number}"</span>
    if run.number > 1 {
      <button
        class="ghost icon small"
        class.joins={starts_batch}
        aria-label={@toggle}
        data-tip={@toggle}
        on.click={notebook.change(it => it.set_starts_batch(run.number, not starts_batch))}
      >
        <Icon name={if starts_batch { icons.merge } else { icons.scissors }}/>
      </button>
    }
  </div>
}

// Pastes a spreadsheet's column. If it doesn't fit, none of it goes in.
fn fill_down(run_numbers: [Int], rows: [List<Text>]) {
  if rows.any(cells => cells.size > 1) {
    return toasts.show("Paste just the column of results.", kind: :warning)
  }

  if rows.size > run_numbers.size {
    room = run_numbers.size.with_noun("run", "runs")
    return toasts.show(
      "That's {rows.size} results, for only {room} from here down.",
      kind: :warning,
    )
  }

  notebook.change(experiment => {
    for at, cells in rows { experiment.enter(run_numbers[at], cells.join("")) }
  })

  toasts.show("Pasted into {rows.size} runs, in the order that they were shown.")
}

fn field_id(number: Int) -> HtmlName { "result-{number}" }

// What's typed next replaces the result, as it does after Tab.
fn select_result(number: Int) {
  id = field_id(number)
  field = document.get_element_by_id(id)?.as<HTMLInputElement>() else panic("every run is drawn")
  field.set_selection_range(0, field.value.utf16_size())
  Window.focus(id)
}

view ResultField(run: Run, on.move: Int, on.fill: List<List<Text>>) {
  live status = run.status()
  live toggle = if run.is_left_out {
    "Put run {run.number} back"
  } else {
    "Leave out run {run.number}"
  }

  fn paste(event: TextEvent) {
    rows = clipboard_text.read(event.text)
    if rows.sum(cells => cells.size) <= 1 { return }
    event.prevent_default()
    on.fill(rows)
  }

  <div class="result-field" class.left-out={run.is_left_out}>
    <input
      id={field_id(run.number)}
      aria-label="Result of run {run.number}"
      aria-invalid={@status is :unreadable}
      autocomplete="off"
      enterkeyhint="next"
      placeholder={if run.is_left_out { "left out" } else { "" }}
      readonly={run.is_left_out}
      value={run.entry}
      on.input={notebook.type_result(run.number, value)}
      on.blur={notebook.finish_typing()}
      on.keydown.enter.prevent={on.move(1)}
      on.keydown.down.prevent={on.move(1)}
      on.keydown.up.prevent={on.move(-1)}
      on.paste={paste(event)}
    />
    <button
      class="ghost icon small"
      aria-label={@toggle}
      data-tip={@toggle}
      on.click={notebook.change(it => it.set_left_out(run.number, not run.is_left_out))}
    >
      <Icon name={if run.is_left_out { icons.rotate_ccw } else { icons.ban }}/>
    </button>
    // A field can't wrap its text, so on paper it's only the box for a result that's to come.
    if @status is not :waiting {
      <span class="printed-result">
        if run.is_left_out { <s>{run.entry}</s> " left out" } else { {run.entry} }
      </span>
    }
    if @status is :unreadable {
      <small class="danger">{numbers.problem_with(run.entry)}</small>
    }
  </div>
}
