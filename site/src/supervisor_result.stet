// A supervisor's students, by project.
import ../../src/results { FilledProject, SupervisorResult }
import ./parts { Contact, Seats }
import ./project_tags { students }

pub view SupervisorResultView(result: SupervisorResult) {
  live count = result.projects.sum(project => project.students.size)

  <div class="card stack result" class.placed={@count > 0}>
    <h2>
      if @count == 0 {
        "You have no students from this round"
      } else if @count < result.taken {
        "You have {students(@count)} from this round"
      } else {
        "You have {students(@count)}"
      }
    </h2>
    <p class="row">
      <span class="muted">"Your load"</span><Seats taken={result.taken} limit={result.load}/>
    </p>
  </div>
  <div class="tiles filled">
    for project in result.projects { <ProjectCard project={project}/> }
  </div>
}

view ProjectCard(project: FilledProject) {
  <div class="card stack">
    <div class="summary">
      <h3><a href="/projects/{project.id}">{project.title}</a></h3>
      <Seats taken={project.taken} limit={project.size}/>
    </div>
    for student in project.students { <Contact name={student.name} email={student.email}/> }
    earlier = project.taken - project.students.size
    if earlier > 0 { <p class="muted">"It already had {students(earlier)}."</p> }
    if project.taken == 0 { <p class="muted">"Nobody was placed here."</p> }
  </div>
}
