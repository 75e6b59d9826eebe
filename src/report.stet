// Everyone's placement in a closed round, for the coordinator.
import calls
import csv
import error
import fields
import extra/text_order
import server/backend { Staff }
import server/http { Request }
import server/sheets
import server/verbs { Verbs }
import ./account
import ./rounds { Round }
import ./state { database, State }

// The project and the supervisor are blank for a student who wasn't placed.
pub data StudentPlace { key id: Text, student: Text, email: Text, project: Text, supervisor: Text }

pub StudentPlace is fields.Fields

// `taken` counts the intake up to and including the round.
pub data SupervisorLoad { key id: Text, name: Text, taken: Int, load: Int }

pub data Report {
  round: Round,
  other_rounds: List<Round>,
  students: List<StudentPlace>,
  placed_by_choice: List<Int>,
  supervisors: List<SupervisorLoad>,
}

export query of_round(_staff: Staff, db: State, number: Int) -> Report {
  saved = closed_round(db, number) else fail calls.not_found("That round has no placements yet.")
  Report {
    round: Round(number, saved),
    other_rounds: rounds.newest_first(db).filter(other => other.number != number),
    students: student_places(db, number),
    placed_by_choice: saved.placed_by_choice,
    supervisors: supervisor_loads(db, number),
  }
}

pub fn add_download(edit router: backend.Router) {
  router.read("GET /rounds/:number/placements.csv", download)
}

fn download(_staff: Staff, request: Request, number: Int) -> http.Response {
  database.read(request, db => {
    if closed_round(db, number) is none { fail error.not_found() }
    var sheet = csv.Writer.for_people(',', [:words, :words, :words, :words])
    sheet.write_row(["Student", "Email", "Project", "Supervisor"])
    for row in student_places(db, number) {
      sheet.write_row([row.student, row.email, row.project, row.supervisor])
    }

    sheets.download("placements.csv", sheet)
  })
}

fn closed_round(db: State, number: Int) -> state.Round? {
  if db.is_open(number) { none } else { db.rounds.get(number) }
}

// Every student who was in the round has an outcome, so this goes by their keys.
fn student_places(db: State, round: Int) -> List<StudentPlace> {
  var rows = db.outcomes.all().under(round).keys().map(((_, id)) => student_place(db, round, id))
  text_order.sort_by(edit rows, row => row.student)
  rows
}

fn student_place(db: State, round: Int, id: Str) -> StudentPlace {
  (student, email) = (account.name_of(db, id), db.email_in(round, id) else "")
  var row = StudentPlace { id, student, email, project: "", supervisor: "" }
  if db.placements.get(id) is some(placement) and placement.round == round {
    project = db.projects.get(placement.project_id) else panic("projects are never deleted")
    row.project = project.advert.title
    row.supervisor = account.name_of(db, placement.supervisor_id)
  }

  row
}

fn supervisor_loads(db: State, round: Int) -> List<SupervisorLoad> {
  offered = db.projects_on_offer(round)
  var rows = List<SupervisorLoad>()
  for id in Set.of(offered.map(((_, project)) => project.supervisor_id)) {
    taken = db.placed_with(db.intake_through(round), id)
    rows.push(SupervisorLoad {
      id,
      name: account.name_of(db, id),
      taken,
      load: db.load_of(round, id),
    })
  }

  text_order.sort_by(edit rows, row => row.name)
  rows
}
