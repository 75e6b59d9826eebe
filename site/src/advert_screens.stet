// The forms in which a supervisor advertises a project, and edits one.
import editing { Draft }
import router
import ../../share/physics { Area, Method }
import ../../src/projects { Advert }
import ./layout { Field, Shell }
import ./project_tags { PlacesLeft }

view NewAdvertScreen() at "/my-projects/new" in Shell {
  live offer = await Server.projects.mine()
  var draft = Draft<Advert>.blank()

  <title>"Advertise a project"</title>
  <main class="flow narrow">
    <h1>"Advertise a project"</h1>
    <form
      class="card"
      edits={edit @draft}
      key={1}
      on.submit={
        _ = await Server.projects.add(@offer.round, form)
        form.reset()
        router.push("/my-projects")
      }
    >
      <AdvertFields advert={edit @draft} action="Advertise"/>
    </form>
  </main>
}

view EditAdvertScreen(id: Text) at "/my-projects/edit/{id}" in Shell {
  live project = await Server.projects.one(id)
  var draft = Draft.of(@project.advert)

  <title>"Edit a project"</title>
  <main class="flow narrow">
    <h1>"Edit a project"</h1>
    if @project.stage == :locked {
      <p class="alert">
        "Students' lists are locked, so this project has to stay what they listed. Only its number of places can be changed."
      </p>
    }
    <form
      class="card"
      edits={edit @draft}
      key={@project.id}
      on.submit={
        await Server.projects.change(@project.id, form)
        router.push("/my-projects")
      }
    >
      <AdvertFields
        advert={edit @draft}
        action="Save"
        places_left={@project.places_left}
        locked={if @project.stage == :locked { some(@project.advert) } else { none }}
      />
    </form>
  </main>
}

// `locked` is the advert as students listed it. A field that was typed in before the lock stays
// enabled until it matches that again, since the form can't be saved otherwise.
view AdvertFields(
  edit advert: Draft<Advert>,
  action: Str,
  places_left: Int? = none,
  locked: Advert? = none,
) {
  <Field
    label="Title"
    value={edit @advert.title}
    disabled={is_fixed(@advert.title.value(), locked?.title)}
    required
  />
  <div class="columns short-fields">
    <div>
      <label>
        "Area"
        <select
          value={edit @advert.area}
          disabled={is_fixed(@advert.area.value(), locked?.area)}
          required
        >
          <option value="">"Choose…"</option>
          for area in Area.all { <option value={area.name}>{area.label}</option> }
        </select>
      </label>
    </div>
    <div>
      <label>
        "Method"
        <select
          value={edit @advert.method}
          disabled={is_fixed(@advert.method.value(), locked?.method)}
          required
        >
          <option value="">"Choose…"</option>
          for method in Method.all { <option value={method.name}>{method.label}</option> }
        </select>
      </label>
    </div>
    <div class="summary">
      <Field label="Places" type="number" value={edit @advert.size} required/>
      <PlacesLeft count={places_left}/>
    </div>
  </div>
  <div>
    <label>
      "Description"
      <textarea
        class="tall"
        placeholder="What is the question, what will the student do, and what should they know already?"
        value={edit @advert.description}
        disabled={is_fixed(@advert.description.value(), locked?.description)}
      ></textarea>
    </label>
  </div>
  <footer>
    <button type="button" on.click={router.push("/my-projects")}>"Cancel"</button>
    <button class="primary">{action}</button>
  </footer>
}

fn is_fixed<T: Equal>(typed: T?, locked: T?) -> Bool { locked is not none and typed == locked }
