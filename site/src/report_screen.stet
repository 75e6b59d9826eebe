// The placements of a closed round, as the coordinator sees them.
import icons { Icon }
import extra/data_table { DataTable }
import ../../src/report { Report, StudentPlace }
import ./layout { Shell }
import ./parts { Seats }
import ./ranked_list { ordinal }
import ./round_status { OtherRounds, RoundStatus }
import ./schedule_forms { NextRoundDialog }

view ReportScreen(number: Int) at "/round/{number}" in Shell {
  live report = await Server.report.of_round(number)
  live is_latest = @report.other_rounds.all(other => other.number < number)
  var is_opening = false

  <title>"Placements"</title>
  <main class="flow">
    <header>
      <hgroup><h1>{@report.round.schedule.title}</h1><RoundStatus round={@report.round}/></hgroup>
      if @is_latest {
        <button on.click={@is_opening = true}>"Open another round"</button>
      }
      <a class="button primary" href="/rounds/{number}/placements.csv" download>
        <Icon name={icons.download}/>"Download CSV"
      </a>
    </header>
    if @is_opening { <NextRoundDialog on.close={@is_opening = false}/> }
    <div class="columns">
      <ChoicesWon report={@report}/>
      <div class="card stack">
        <h2>"Supervisors' loads"</h2>
        <ul class="loads">
          for it in @report.supervisors {
            <li><span>{it.name}</span><Seats taken={it.taken} limit={it.load}/></li>
          }
        </ul>
        if @report.supervisors.is_empty() { <p class="muted">"No projects were offered."</p> }
      </div>
    </div>
    <Placements rows={@report.students}/>
    <OtherRounds rounds={@report.other_rounds}>
      view link(other) {
        <a href={if other.closed_at is none { "/round" } else { "/round/{other.number}" }}>
          {other.schedule.title}
        </a>
      }
    </OtherRounds>
  </main>
}

view ChoicesWon(report: Report) {
  live total = report.students.size
  live placed = report.placed_by_choice.sum()

  <div class="card stack">
    <h2>"{@placed} of {@total} students were placed"</h2>
    <dl class="bars">
      for at, count in report.placed_by_choice key at {
        <Bar label="{ordinal(at + 1)} choice" count={count} total={@total}/>
      }
      <Bar label="Not placed" count={@total - @placed} total={@total} class="unplaced"/>
    </dl>
  </div>
}

view Bar(label: Str, count: Int, total: Int, ...div) {
  <div ...>
    <dt>{label}</dt>
    <dd><span><i style.width="{count * 100 / max(total, 1)}%"></i></span>"{count}"</dd>
  </div>
}

view Placements(rows: List<StudentPlace>) {
  live columns = [
    data_table.column("student", "Student"),
    data_table.column("project", "Project"),
    data_table.column("supervisor", "Supervisor", filter: true),
  ]
  live table = data_table.table(rows, row => row.id, @columns)

  <DataTable table={@table} label="Placements" empty="No students were in this round.">
    view cell(row, field) {
      if field == "project" and row.project.is_empty() {
        <span class="badge warning">"Not placed"</span>
      } else {
        "{@table.cell_text(row, field)}"
      }
    }
  </DataTable>
}
