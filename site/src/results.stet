// The table of trials.
import extra/data_table { column }
import ./bench

pub view Results() {
  <section aria-labelledby="trials">
    <header>
      <h2 id="trials">"Trials"</h2>
      <button
        class="ghost small"
        disabled={bench.results.rows.is_empty()}
        on.click={bench.clear_trials()}
      >
        "Clear"
      </button>
    </header>
    <TrialTable/>
  </section>
}

view TrialTable() {
  live columns = [
    column("number", "Trial", sortable: false),
    column("picture", "Picture", sortable: false),
    column("nudges", "Nudges", sortable: false),
    column("walls", "Walls", sortable: false),
    column("steps", "Steps", sortable: false),
    column("damaged_cells", "Damaged cells", sortable: false),
  ]
  live table = data_table.table(bench.results.rows, trial => "{trial.number}", @columns)

  <data_table.Table
    table={@table}
    label="Trials"
    empty="Disturb the gas and run back to step 0, and the result is kept here."
    cards={false}
  />
}
