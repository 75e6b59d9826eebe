// A supervisor's own projects, and their load.
import editing { Draft }
import icons { Icon }
import widgets/toasts
import ../../src/projects { Offer, OwnProject }
import ./layout { Field, Shell }
import ./project_tags { places, PlacesLeft, ProjectTags }

view MyProjectsScreen() at "/my-projects" in Shell {
  live offer = await Server.projects.mine()
  live is_locked = @offer.is_open and @offer.stage == :locked

  <title>"My projects"</title>
  <main class="flow">
    <header>
      <hgroup>
        <h1>"My projects"</h1>
        <p>
          if not @is_locked { "Advertise as many as you like. " }
          "Your load limits how many students you get."
        </p>
      </hgroup>
      if @offer.may_advertise {
        <a class="button primary" href="/my-projects/new">
          <Icon name={icons.plus}/>"Advertise a project"
        </a>
      }
    </header>
    if not @offer.is_open {
      <p class="alert">"Projects can only be changed while a round is open."</p>
    } else if @is_locked {
      <p class="alert">"Students' lists are locked, so nobody could list a new project."</p>
    }
    <div class="with-aside">
      <div class="stack roomy">
        if @offer.projects.is_empty() {
          <p class="empty">"You haven't advertised a project in this round."</p>
        } else {
          <ul class="list">
            for project in @offer.projects {
              <ProjectRow project={project} is_open={@offer.is_open}/>
            }
          </ul>
        }
        if not @offer.earlier.is_empty() { <EarlierProjects offer={@offer}/> }
      </div>
      <LoadCard offer={@offer}/>
    </div>
  </main>
}

view ProjectRow(project: OwnProject, is_open: Bool) {
  live title = project.advert.title
  live verb = if project.is_withdrawn { "Restore" } else { "Withdraw" }

  <li>
    <div class="summary" class.withdrawn={project.is_withdrawn}>
      <h3>{@title}</h3>
      <ProjectTags advert={project.advert} places_left={project.places_left}/>
    </div>
    if project.is_withdrawn { <span class="badge warning">"Withdrawn"</span> }
    if is_open {
      <a
        class="button ghost small"
        href="/my-projects/edit/{project.id}"
        aria-label="Edit {@title}"
      >
        "Edit"
      </a>
      <button
        class="ghost small"
        aria-label="{@verb} {@title}"
        on.click={await Server.projects.set_withdrawn(project.id, not project.is_withdrawn)}
      >
        {@verb}
      </button>
    }
  </li>
}

view EarlierProjects(offer: Offer) {
  <div class="stack earlier">
    <h2>"From earlier intakes"</h2>
    <p class="muted">
      "Students from earlier intakes don't count toward this one's limits, so check each project's size."
    </p>
    <ul class="list">
      for project in offer.earlier {
        <li>
          <div class="summary">
            <h3>{project.advert.title}</h3><ProjectTags advert={project.advert}/>
          </div>
          <button
            class="small"
            aria-label="Advertise {project.advert.title} again"
            on.click={_ = await Server.projects.add(offer.round, project.advert)}
          >
            "Advertise again"
          </button>
        </li>
      }
    </ul>
  </div>
}

view LoadCard(offer: Offer) {
  var draft = Draft.of(offer.load)
  live offered = offer.projects.filter(it => not it.is_withdrawn).sum(it => Int(it.advert.size))

  <aside>
    <form
      class="card"
      edits={edit @draft}
      key={offer.round}
      on.submit={
        await Server.projects.set_load(offer.round, form)
        toasts.show("Your load has been saved.", kind: :success)
      }
    >
      <h2>"Your load"</h2>
      <Field
        label="Students in all"
        type="number"
        value={edit @draft}
        disabled={not offer.is_open}
        required
      />
      <PlacesLeft count={offer.load_left}/>
      <p class="muted">
        "You're offering {places(@offered)}, and at most {min(@offered, offer.load)} will be filled."
        if offer.load_left is not none { " That includes those filled earlier in this intake." }
      </p>
      if offer.is_open { <footer><button>"Save load"</button></footer> }
    </form>
  </aside>
}
