// The first screen, which lists the cases that someone may see.
import icons { Icon }
import locale
import extra/data_table { DataTable }
import ../../src/account
import ../../src/cases { Stage, Summary }
import ./layout { Shell }

view CasesScreen() at "/" in Shell {
  live summaries = await Server.cases.list()
  live is_staff = await Server.account.is_staff()

  <title>"Cases"</title>
  <main class="flow">
    <header>
      <h1>
        if @is_staff { "Cases" } else { "Your cases" }
      </h1>
      if @is_staff {
        <a class="button primary" href="/cases/new"><Icon name={icons.plus}/>"Open a case"</a>
      }
    </header>
    if @summaries.is_empty() {
      <div class="empty">
        <Icon name={icons.folder_open}/>
        <h2>"No cases yet"</h2>
        <p>
          if @is_staff {
            "Open a case when a broken shaft arrives, before anyone cleans it."
          } else {
            "Tell the lab which email address you joined with, and they'll open a case for your part."
          }
        </p>
      </div>
    } else {
      <CaseTable summaries={@summaries} shows_clients={@is_staff}/>
    }
  </main>
}

view CaseTable(summaries: List<Summary>, shows_clients: Bool) {
  live stages =
    Stage.all.map(stage => data_table.FilterOption { value: stage.name, label: label(stage) })

  live columns = [
    data_table.column("title", "Case"),
    data_table.column("client", "Client", filter: shows_clients, hidden: not shows_clients),
    data_table.column("stage", "Stage", filter: true, options: @stages, searchable: false),
    data_table.column("done", "Tests", searchable: false),
    data_table.column("opened_at", "Opened", searchable: false),
  ]

  live table = data_table.table(summaries, summary => summary.id, @columns)

  <DataTable table={@table} label="Cases">
    view cell(summary, field) {
      match field {
        "title" => <a class="row-link" href="/cases/{summary.id}">{summary.title}</a>
        "stage" => <span class="badge {tone(summary.stage)}">{label(summary.stage)}</span>
        "done" => <Progress done={summary.done} total={summary.done + summary.pending}/>
        "opened_at" => "{locale.moment_date(summary.opened_at)}"
        else => "{@table.cell_text(summary, field)}"
      }
    }
  </DataTable>
}

// A test that was given up isn't counted.
view Progress(done: Int, total: Int) {
  if total > 0 {
    <span class="progress">
      <progress aria-hidden="true" max="{total}" value="{done}"></progress>
      "{done} of {total} done"
    </span>
  }
}

table label(stage: Stage) -> Str {
  :undecided         => "Client to decide"
  :unplanned         => "No tests yet"
  :under_way         => "Under way"
  :awaiting_findings => "Findings to write"
  :finished          => "Ready to close"
  :closed            => "Closed"
}

table tone(stage: Stage) -> Literal {
  :undecided                       => "warning"
  :under_way or :awaiting_findings => "primary"
  :finished                        => "success"
  else                             => ""
}
