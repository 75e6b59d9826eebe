// What a coordinator sees while the round is open.
import calls
import locale
import extra/data_table
import widgets/dialog
import ../../src/closing
import ../../src/progress { Progress, StudentRow, SupervisorRow }
import ../../src/rounds { Round, Stage }
import ./parts { Contact }
import ./reminder_dialog { RemindButton }
import ./round_status { RoundStatus }
import ./schedule_forms { LockDialog, ScheduleDialog }

pub view OpenRound(round: Round, progress: Progress, waiting: Int) {
  live decision = calls.deciding_on(round)
  var is_editing = false
  var is_locking = false

  action close() {
    skip if running

    title = "Close {round.schedule.title}?"
    if await dialog.confirm(title, closing_warning(progress), accept: "Close and assign places") {
      await Server.closing.close(@decision.seen)
    }
  }

  <header>
    <hgroup><h1>{round.schedule.title}</h1><RoundStatus round={round}/></hgroup>
    <button on.click={@is_editing = true}>"Change title or date"</button>
    <RemindButton round={round.number}/>
    if round.stage == :listing {
      <button class="primary" on.click={@is_locking = true}>"Lock students' lists"</button>
    } else {
      <button class="primary" on.click={close()}>"Close the round"</button>
    }
  </header>
  if @is_locking and round.stage == :listing {
    <LockDialog
      round={round}
      without_list={progress.students.count(student => not student.has_list)}
      on.close={@is_locking = false}
    />
  }
  if @is_editing {
    <ScheduleDialog round={round} on.close={@is_editing = false}/>
  }
  if waiting > 0 {
    <p class="alert warning">
      <span>
        "{waiting.with_noun("person is", "people are")} waiting to be let in. "
        <a href="/people">"See who"</a>
      </span>
    </p>
  }
  <Totals progress={progress}/>
  <div class="with-aside">
    <Supervisors rows={progress.supervisors} stage={round.stage}/>
    <Stragglers students={progress.students}/>
  </div>
}

fn closing_warning(progress: Progress) -> Text {
  var warning = ""
  students = progress.students.count(student => not student.has_list)
  if students > 0 {
    warning.add(
      "{students.with_noun("student has", "students have")} no list, and won't be placed. "
    )
  }

  supervisors = progress.supervisors.count(it => it.projects > 0 and it.is_ranking_missing)
  if supervisors > 0 {
    who = supervisors.with_noun("supervisor has", "supervisors have")
    warning.add("{who} projects but no ranking, and will get nobody. ")
  }

  warning + "Every list is locked, and everyone sees their result at once. This can't be undone."
}

view Totals(progress: Progress) {
  Progress { students, supervisors } = progress
  ranked = supervisors.count(it => it.has_ranking)

  <dl class="stats">
    <div>
      <dt>"Students with a list"</dt>
      <dd>"{students.count(it => it.has_list)} of {students.size}"</dd>
    </div>
    <div>
      <dt>"Supervisors with a ranking"</dt>
      <dd>"{ranked} of {ranked + supervisors.count(it => it.is_ranking_missing)}"</dd>
    </div>
    <div><dt>"Projects on offer"</dt><dd>"{supervisors.sum(it => it.projects)}"</dd></div>
    <div><dt>"Places within both limits"</dt><dd>"{supervisors.sum(it => it.places)}"</dd></div>
  </dl>
}

view Supervisors(rows: List<SupervisorRow>, stage: Stage) {
  live columns = [
    data_table.column(
      "name",
      "Name",
      width: if stage == :locked { 140 } else { none },
      cell_class: "wrap",
    ),
    data_table.column("projects", "Projects", width: 100, numeric: true),
    data_table.column("load", "Load", width: 80, numeric: true),
    data_table.column("places", "Places", width: 90, numeric: true),
    data_table.column("applicants", "Applicants", width: 110, numeric: true),
    data_table.column("has_ranking", "Ranking", width: if stage == :locked { 170 } else { 130 }),
  ].filter(column => stage == :locked or column.field != "applicants")
  live table =
    data_table.table(rows, row => row.id, @columns, default_sort: "name", is_paged: false)

  <div class="stack supervisors">
    <h2>"Supervisors"</h2>
    <data_table.Table
      table={@table}
      label="Supervisors"
      empty="Invite supervisors on the People screen."
    >
      view cell(row, field) {
        match field {
          "has_ranking" => <RankingStatus row={row}/>
          else => "{@table.cell_text(row, field)}"
        }
      }
    </data_table.Table>
  </div>
}

view RankingStatus(row: SupervisorRow) {
  if row.has_ranking {
    <span class="status success">"Made"</span>
  } else {
    match row.ranking_due {
      :now | :after_lock => <span class="status warning">"Not yet"</span>
      :no_applicants => <span class="status">"No applicants"</span>
      :no_room => <span class="status">"No room"</span>
    }
  }
}

view Stragglers(students: List<StudentRow>) {
  <div class="card stack stragglers">
    <h2>"Students without a list"</h2>
    for student in without_list(students) { <Contact name={student.name} email={student.email}/> }
    if students.is_empty() {
      <p class="muted">"Invite students on the People screen."</p>
    } else if students.all(student => student.has_list) {
      <p class="muted">"Every student has made one."</p>
    }
  </div>
}

fn without_list(students: [StudentRow]) -> List<StudentRow> {
  var found = students.filter(student => not student.has_list)
  locale.sort_by(edit found, student => student.name)
  found
}
