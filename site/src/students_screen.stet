// Where a supervisor reads about the students, and ranks those whom they would take.
import locale
import ../../share/physics { Area }
import ../../src/applicants { ListedProject }
import ../../src/rankings { Candidate, Ranking }
import ../../src/rounds { Stage }
import ./filter_bar { FilterBar, has_every_word }
import ./layout { Shell }
import ./parts { Initials }
import ./project_tags { AreaBadge }
import ./ranked_list { AddButton, Entry, RankedList, with_pending }

view StudentsScreen(edit search: Text = "", edit area: Area? = none) at "/students" in Shell {
  live ranking = await Server.rankings.mine()
  live pending = Server.rankings.change.pending.map(call => call.args.step)
  live ids = with_pending(@ranking.ranked.map(student => student.id), @pending)
  live shown = matching(@ranking.candidates, @search, @area)

  <title>"Students"</title>
  <main class="flow">
    <hgroup>
      <h1>"Students"</h1>
      <p>{advice(@ranking.stage)}</p>
    </hgroup>
    <div class="with-aside">
      <div class="stack">
        <FilterBar label="Search students" search={edit @search} area={edit @area}/>
        if @ranking.candidates.is_empty() {
          <p class="empty">"There are no students to rank."</p>
        } else if @shown.is_empty() {
          <p class="empty">"No student matches that."</p>
        }
        if @ranking.applicants is none {
          <Candidates students={notes_first(@shown)} ranking={@ranking} ids={@ids}/>
        } else {
          <ApplicantsFirst students={@shown} ranking={@ranking} ids={@ids}/>
        }
      </div>
      <aside class="first-on-phone">
        <RankedList
          title="Your ranking"
          entries={@ids.map(id => entry_for(@ranking, id))}
          may_change={@ranking.may_change}
          is_saving={not @pending.is_empty()}
          empty="You haven't ranked any students."
          on.change={Server.rankings.change(@ranking.round, value)}
        >
          "Only you can see this, and it applies to all of your projects. You won't be given a student whom you leave off, though they may be able to tell from their result."
        </RankedList>
      </aside>
    </div>
  </main>
}

table advice(stage: Stage) -> Str {
  :single  => "Their lists are private, so rank everyone whom you'd be glad to supervise."
  :listing => "You'll see who has listed your projects once the coordinator locks students' lists. You can start ranking now."
  :locked  => "Students' lists are locked. You can see who listed your projects, but not in what order."
}

fn matching(candidates: [Candidate], search: Str, area: Area?) -> List<Candidate> {
  var found = candidates.filter(student => {
    text = "{student.name} {student.email} {student.profile.about}"
    (area is none or area == student.profile.area) and has_every_word(text, search)
  })

  locale.sort_by(edit found, student => student.name)
  found
}

fn notes_first(students: [Candidate]) -> List<Candidate> {
  students.sorted_by(student => student.notes.is_empty())
}

// The supervisor's projects that a student is known to have listed, by title.
fn listed_by(ranking: Ranking, student_id: Str) -> List<ListedProject> {
  applicants = ranking.applicants else return []
  var projects: List<ListedProject> =
    applicants.first_where(it => it.id == student_id)?.projects else []
  locale.sort_by(edit projects, project => project.title)
  projects
}

fn entry_for(ranking: Ranking, id: Str) -> Entry {
  if ranking.candidates.first_where(it => it.id == id) is some(student) {
    is_marked = ranking.applicants is not none and listed_by(ranking, id).is_empty()
    return Entry {
      id,
      title: student.name,
      detail: student.email,
      warning: if is_marked { "Hasn't applied" } else { none },
    }
  }

  title = ranking.ranked.first_where(it => it.id == id)?.name else ""
  Entry { id, title, detail: "", warning: "Not in this round, so they'll be skipped" }
}

view ApplicantsFirst(students: List<Candidate>, ranking: Ranking, ids: List<Text>) {
  live applied = students.filter(student => not listed_by(ranking, student.id).is_empty())
  live others = students.filter(student => listed_by(ranking, student.id).is_empty())

  if ranking.applicants?.size == 0 {
    <p class="empty">"You have no applicants."</p>
  } else if not @applied.is_empty() {
    <div class="applicants">
      <h2>"Applicants"</h2>
      <Candidates students={@applied} ranking={ranking} ids={ids}/>
    </div>
  }
  if not @others.is_empty() {
    <div class="others">
      <h2>"Other students"</h2>
      <Candidates students={notes_first(@others)} ranking={ranking} ids={ids}/>
    </div>
  }
}

// `ids` is the ranking as it will be once it has been saved.
view Candidates(students: List<Candidate>, ranking: Ranking, ids: List<Text>) {
  <ul class="list catalog candidates">
    for student in students {
      <li>
        <CandidateSummary student={student} listed={listed_by(ranking, student.id)}/>
        <AddButton
          id={student.id}
          title={student.name}
          ids={ids}
          may_add={ranking.may_change}
          on.add={Server.rankings.change(ranking.round, :add(student.id))}
        />
      </li>
    }
  </ul>
}

view CandidateSummary(student: Candidate, listed: List<ListedProject>) {
  <Initials name={student.name}/>
  <div class="summary">
    <h3>{student.name}</h3>
    <p class="tags">
      if student.profile.area is some(area) { <AreaBadge area={area}/> }
      <a href="mailto:{student.email}">{student.email}</a>
    </p>
    if not listed.is_empty() {
      <p class="tags listed">
        <span>"Listed"</span>
        for project in listed { <strong>{project.title}</strong> }
      </p>
    }
    if not student.profile.about.is_blank() { <About text={student.profile.about}/> }
    for note in student.notes {
      <blockquote class="note">
        <strong>"About “{note.project}”"</strong><p>{note.text}</p>
      </blockquote>
    }
  </div>
}

// A long profile is cut short until it's asked for, so that the list can still be skimmed.
view About(text: Str) {
  var is_expanded = false
  live is_long = text.char_count() > 240 or text.lines().size > 3

  <p class="about" class.excerpt={@is_long and not @is_expanded}>{text}</p>
  if @is_long {
    <button
      class="link more"
      aria-expanded={@is_expanded}
      on.click={@is_expanded = not @is_expanded}
    >
      if @is_expanded { "Show less" } else { "Show more" }
    </button>
  }
}
