// The trials so far, as a plot and a table.
import browser
import extra/data_table { column }
import ./bench
import ./plot { Plot }

pub view Results() {
  live is_empty = bench.results.rows.is_empty()

  fn download() { Files.download(File([bench.results.to_csv()], "trials.csv")) }

  <section aria-labelledby="trials">
    <header>
      <h2 id="trials">"Trials"</h2>
      <button class="ghost small" disabled={@is_empty} on.click={download()}>"Download CSV"</button>
      <button class="ghost small" disabled={@is_empty} on.click={bench.clear_trials()}>
        "Clear"
      </button>
    </header>
    <Plot trials={bench.results.rows}/>
    <TrialTable/>
  </section>
}

view TrialTable() {
  live columns = [
    column("number", "Trial", sortable: false),
    column("picture", "Picture", sortable: false),
    column("nudges", "Nudges", sortable: false),
    column("walls", "Walls", sortable: false),
    column("steps", "Steps", sortable: false),
    column("damaged_cells", "Damaged cells", sortable: false),
  ]
  live table = data_table.table(bench.results.rows, trial => "{trial.number}", @columns)

  <data_table.Table
    table={@table}
    label="Trials"
    empty="Disturb the gas and run back to step 0, and the result is kept here."
    cards={false}
  >
    view cell(trial, field) {
      match field {
        "steps" => "{trial.steps.with_commas()}"
        "damaged_cells" => "{trial.damaged_cells.with_commas()}"
        else => "{@table.cell_text(trial, field)}"
      }
    }
  </data_table.Table>
}
