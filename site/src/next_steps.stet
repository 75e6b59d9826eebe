// What a student or a supervisor still has to do while the round is open.
import icons { Icon }
import ../../src/home { StudentProgress, SupervisorProgress }
import ./my_choices { MyChoices }
import ./project_tags { places, students }

pub view StudentSteps(progress: StudentProgress) {
  live listed = progress.choices.listings.count(listing => listing.is_on_offer)

  <div class="with-aside">
    <div class="stack roomy">
      <ol class="steps">
        <Step
          title="Introduce yourself"
          is_done={progress.has_profile}
          link="Edit profile"
          href="/profile"
        >
          "Supervisors read your profile when they rank students."
        </Step>
        <Step
          title="Rank the projects"
          is_done={@listed > 0}
          link="Browse projects"
          href="/projects"
        >
          "You've listed {@listed} of the {progress.projects_on_offer} on offer. "
          if progress.choices.stage != :locked {
            "Popular ones fill up, so list several, with more than one supervisor."
          } else {
            "Lists are locked, but you can still send supervisors notes."
          }
        </Step>
      </ol>
      <HowItWorks/>
    </div>
    <aside class.first-on-phone={@listed > 0}><MyChoices choices={progress.choices}/></aside>
  </div>
}

pub view SupervisorSteps(progress: SupervisorProgress) {
  <ol class="steps">
    <Step
      title="Advertise your projects"
      is_done={progress.projects > 0}
      link="Edit projects"
      href="/my-projects"
    >
      "You have {progress.projects.with_noun("project", "projects")} on offer."
      if progress.stage == :locked { " No more can be added, since students' lists are locked." }
    </Step>
    <Step title="Set your load" is_done={progress.has_set_load} link="Set load" href="/my-projects">
      "You'll get at most {students(progress.load)}, over all of your projects."
      if progress.load_left is some(left) { " You have {places(left)} left." }
    </Step>
    <Step
      title="Rank the students"
      is_done={is_ranking_done(progress)}
      link="Rank students"
      href="/students"
    >
      {ranking_status(progress)}
    </Step>
  </ol>
  <HowItWorks/>
}

fn is_ranking_done(progress: SupervisorProgress) -> Bool {
  (progress.applicants?.ranked else progress.ranked) > 0
    or progress.ranking_due is :no_applicants | :no_room
}

fn ranking_status(progress: SupervisorProgress) -> Text {
  so_far = match progress.applicants {
    some(it) => "You've ranked {it.ranked} of your {it.total.with_noun("applicant", "applicants")}."
    none => "You've ranked {progress.ranked} of {progress.students}."
  }

  no_room = "You have no room left, so you needn't rank anyone unless you make some."
  match progress.ranking_due {
    :now | :after_lock => "{so_far} Only those can be placed with you."
    :no_applicants => "You have no applicants, so you needn't rank anyone."
    :no_room => if progress.stage == :locked { "{so_far} {no_room}" } else { no_room }
  }
}

view Step(title: Str, is_done: Bool, link: Str, href: Href, children: view()) {
  <li class="card">
    <span
      class="tick"
      class.done={is_done}
      role="img"
      aria-label={if is_done { "Done" } else { "To do" }}
    >
      if is_done { <Icon name={icons.check}/> }
    </span>
    <div class="summary">
      <h3>{title}</h3>
      <p class="muted">children()</p>
      <a class="button small" href={href}>{link}</a>
    </div>
  </li>
}

pub view HowItWorks() {
  <div class="stack">
    <h2>"How places are assigned"</h2>
    <ol class="how">
      <li>
        <strong>"Students apply down their lists."</strong>
        "This happens by itself when the round closes, so it makes no difference who was first."
      </li>
      <li>
        <strong>"Places are held, not given."</strong>
        "If a project or its supervisor is over the limit, the lowest ranked student is let go."
      </li>
      <li>
        <strong>"The displaced move on."</strong>
        "They apply to their next choice. When nobody is left to apply, the places are final."
      </li>
    </ol>
  </div>
}
