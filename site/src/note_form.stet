// Where a student writes to a project's supervisor.
import editing { Draft }
import widgets/toasts
import ../../src/catalog { Listing }
import ../../src/notes { NoteText }
import ../../src/rounds { Stage }

pub view NoteForm(listing: Listing, note: NoteText, stage: Stage) {
  var draft = Draft.of(note)

  <form
    class="card"
    edits={edit @draft}
    key={listing.id}
    on.submit={
      await Server.notes.change(listing.id, form)
      toasts.show("Your note has been saved.", kind: :success)
    }
  >
    <h2>"Tell {listing.supervisor} that you're interested"</h2>
    <p class="muted">
      if stage == :single { "They can't see your list, and can" } else { "They can" }
      " only take students whom they've ranked. A note appears beside your name when they do that. It doesn't add the project to your list."
    </p>
    <div><label>"Your note" <textarea rows="3" value={edit @draft}></textarea></label></div>
    <footer>
      <button>
        if note.is_empty() { "Send note" } else { "Update note" }
      </button>
    </footer>
  </form>
}
