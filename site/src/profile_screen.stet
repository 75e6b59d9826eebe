// Where a student introduces themselves to the supervisors.
import editing { Draft }
import widgets/toasts
import ../../share/physics { Area }
import ../../src/profiles
import ./layout { Shell }

view ProfileScreen() at "/profile" in Shell {
  live profile = await Server.profiles.mine()
  var draft = Draft.of(@profile)

  <title>"Your profile"</title>
  <main class="flow narrow">
    <hgroup>
      <h1>"Your profile"</h1>
      <p>"Every supervisor can read this when they rank students. Other students can't."</p>
    </hgroup>
    <form
      class="card"
      edits={edit @draft}
      key={1}
      on.submit={
        await Server.profiles.change(form)
        toasts.show("Your profile has been saved.", kind: :success)
      }
    >
      <label>
        "Main interest"
        <select value={edit @draft.area}>
          <option value="">"No preference"</option>
          for area in Area.all { <option value={area.name}>{area.label}</option> }
        </select>
      </label>
      <div>
        <label>
          "About you"
          <textarea
            class="tall"
            placeholder="Your courses, your lab and programming experience, and what you'd like to work on"
            value={edit @draft.about}
          ></textarea>
        </label>
      </div>
      <footer><button class="primary">"Save profile"</button></footer>
    </form>
  </main>
}
