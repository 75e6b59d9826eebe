// What a student or a supervisor still has to do while the round is open.
import icons { Icon }
import ../../src/home { StudentProgress, SupervisorProgress }
import ./my_choices { MyChoices }
import ./project_tags { places, students }

pub view StudentSteps(progress: StudentProgress) {
  live listed = progress.choices.listings.count(listing => listing.is_on_offer)

  <div class="with-aside">
    <div class="stack roomy">
      <ol class="steps">
        <Step
          title="Introduce yourself"
          is_done={progress.has_profile}
          link="Edit profile"
          href="/profile"
        >
          "Supervisors read your profile when they rank students."
        </Step>
        <Step
          title="Rank the projects"
          is_done={@listed > 0}
          link="Browse projects"
          href="/projects"
        >
          "You've listed {@listed} of the {progress.projects_on_offer} on offer. "
          if progress.choices.may_change {
            "Popular ones fill up, so list several, with more than one supervisor."
          } else {
            "Lists are locked, but you can still send supervisors notes."
          }
        </Step>
      </ol>
      <HowItWorks/>
    </div>
    <aside class.first-on-phone={@listed > 0}><MyChoices choices={progress.choices}/></aside>
  </div>
}

pub view SupervisorSteps(progress: SupervisorProgress) {
  <ol class="steps">
    <Step
      title="Advertise your projects"
      is_done={progress.projects > 0}
      link="Edit projects"
      href="/my-projects"
    >
      "You have {progress.projects.with_noun("project", "projects")} on offer."
      if progress.applicants is not none {
        " No more can be added, since students' lists are locked."
      }
    </Step>
    <Step title="Set your load" is_done={progress.has_set_load} link="Set load" href="/my-projects">
      "You'll get at most {students(progress.load)}, over all of your projects."
      if progress.load_left is some(left) { " You have {places(left)} left." }
    </Step>
    <Step
      title="Rank the students"
      is_done={(progress.applicants?.ranked else progress.ranked) > 0 or not progress.needs_ranking}
      link="Rank students"
      href="/students"
    >
      {ranking_status(progress)}
    </Step>
  </ol>
  <HowItWorks/>
}

fn ranking_status(progress: SupervisorProgress) -> Text {
  no_room = "You have no room left, so you needn't rank anyone unless you make some."
  only_those = "Only those can be placed with you."
  some(applicants) = progress.applicants else {
    if not progress.needs_ranking { return no_room }
    return "You've ranked {progress.ranked} of {progress.students}. {only_those}"
  }

  if applicants.total == 0 { return "You have no applicants, so you needn't rank anyone." }
  total = applicants.total.with_noun("applicant", "applicants")
  "You've ranked {applicants.ranked} of your {total}. {if progress.needs_ranking { only_those } else { no_room }}"
}

view Step(title: Str, is_done: Bool, link: Str, href: Href, children: view()) {
  <li class="card">
    <span
      class="tick"
      class.done={is_done}
      role="img"
      aria-label={if is_done { "Done" } else { "To do" }}
    >
      if is_done { <Icon name={icons.check}/> }
    </span>
    <div class="summary">
      <h3>{title}</h3>
      <p class="muted">children()</p>
      <a class="button small" href={href}>{link}</a>
    </div>
  </li>
}

pub view HowItWorks() {
  <div class="stack">
    <h2>"How places are assigned"</h2>
    <ol class="how">
      <li>
        <strong>"Students apply down their lists."</strong>
        "This happens by itself when the round closes, so it makes no difference who was first."
      </li>
      <li>
        <strong>"Places are held, not given."</strong>
        "If a project or its supervisor is over the limit, the lowest ranked student is let go."
      </li>
      <li>
        <strong>"The displaced move on."</strong>
        "They apply to their next choice. When nobody is left to apply, the places are final."
      </li>
    </ol>
  </div>
}
