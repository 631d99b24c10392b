// The comparisons that are waiting for the head cook, and those that have been decided.
import fields
import extra/data_table { DataTable }
import widgets/relative_time { RelativeTime }
import ../../src/comparisons { Entry }
import ../../src/vessels
import ./comparison_buttons { ComparisonButtons }
import ./comparison_form { ComparisonForm }
import ./equation { as_text, Equation }
import ./layout { Shell }

view ComparisonsScreen(vessel: Text = "") at "/comparisons" in Shell {
  live entries = await Server.comparisons.list()
  live shelf = await Server.vessels.list()
  live waiting = @entries.filter(entry => entry.status is :waiting)
  live decided = @entries.filter(entry => entry.status != :waiting)

  <title>"Comparisons"</title>
  <main class="flow">
    <header>
      <hgroup>
        <h1>"Comparisons"</h1>
        <p>"Recipes are converted only through the ones that the head cook has confirmed."</p>
      </hgroup>
    </header>
    <div class="columns">
      <div class="wide stack">
        <h2>"Waiting for the head cook"</h2>
        if @waiting.is_empty() { <p class="empty">"Nothing is waiting."</p> }
        for entry in @waiting key entry.version.id { <WaitingCard entry={entry}/> }
      </div>
      if @shelf.size >= 2 {
        <ComparisonForm vessels={@shelf} suggested={vessel}/>
      } else {
        <p class="empty">
          <a href="/vessels">"Add two vessels, and then you can compare them."</a>
        </p>
      }
    </div>
    if not @decided.is_empty() {
      <div class="card stack decided"><h2>"Decided"</h2><DecidedTable entries={@decided}/></div>
    }
  </main>
}

view WaitingCard(entry: Entry) {
  <article class="card stack waiting">
    <div class="row">
      <h3><Equation comparison={entry.comparison}/></h3>
      <div class="end"><ComparisonButtons entry={entry}/></div>
    </div>
    <p class="muted">
      "{entry.recorded_by}, "
      <RelativeTime at={entry.recorded_at} is_past={true}/>
      if not entry.note.is_blank() { ": “{entry.note}”" }
    </p>
    match entry.verdict {
      :new => <p class="status primary">"Nothing confirmed joins these two yet."</p>
      :agrees => <p class="status success">"Agrees with what's confirmed."</p>
      :disagrees(disagreement) => <p class="status warning">
        "Disagrees with what's confirmed, which makes it {disagreement.expected}, not {entry.comparison.poured_count}."
      </p>
    }
  </article>
}

// The texts that the table searches and sorts by.
data Row { id: Text, comparison: Text, status: Text, recorded_by: Text, decided_by: Text }

Row is fields.Fields

fn row_of(entry: Entry) -> Row {
  Row {
    id: entry.version.id,
    comparison: as_text(entry.comparison),
    status: if entry.status is :confirmed { "Confirmed" } else { "Set aside" },
    recorded_by: entry.recorded_by,
    decided_by: entry.decided_by else "",
  }
}

view DecidedTable(entries: [Entry]) {
  live columns = [
    data_table.column("comparison", "Comparison"),
    data_table.column("status", "Status"),
    data_table.column("recorded_by", "Recorded by"),
    data_table.column("decided_by", "Decided by"),
    data_table.actions_column("Actions", width: 260),
  ]
  live table =
    data_table.table(entries.map(row_of), row => row.id, @columns, default_sort: "status")

  <data_table.Search table={@table} label="Search the comparisons"/>
  <data_table.Table table={@table} label="Decided comparisons">
    view cell(row, field) {
      entry = entries.first_where(it => it.version.id == row.id) else return
      match field {
        "comparison" => {
          <Equation comparison={entry.comparison}/>
          if not entry.note.is_blank() { <small class="muted note">{entry.note}</small> }
        }
        "status" => <span class="badge" class.success={entry.status is :confirmed}>
          {row.status}
        </span>
        "recorded_by" | "decided_by" => "{@table.cell_text(row, field)}"
        else => <ComparisonButtons entry={entry}/>
      }
    }
  </data_table.Table>
  if @table.page_count > 1 { <data_table.Footer table={@table}/> }
}
