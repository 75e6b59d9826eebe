// One project in full.
import icons { Icon }
import ../../src/catalog { Listing }
import ../../src/notes
import ./layout { Shell }
import ./my_choices { ChooseButton, is_offered_to, TwoStageNotice }
import ./note_form { NoteForm }
import ./parts { Contact }
import ./project_tags { full_warning, PlacesLeft, ProjectTags, students }
import ../../src/choices

view ProjectScreen(id: Text) at "/projects/{id}" in Shell {
  live listing = await Server.catalog.one(id)
  live choices = await Server.choices.mine()
  live note = await Server.notes.mine(id)
  live advert = @listing.advert

  <title>{@advert.title}</title>
  <main class="flow">
    <a class="row back" href="/projects"><Icon name={icons.arrow_left}/>"All projects"</a>
    <div class="summary">
      <h1>{@advert.title}</h1>
      <ProjectTags
        advert={@advert}
        places_left={@listing.places_left}
        warning={full_warning(@listing)}
      />
    </div>
    if not @listing.is_on_offer {
      <p class="alert warning">"This project has been withdrawn."</p>
    }
    if @choices is some(choices) and choices.round == @listing.round {
      <TwoStageNotice choices={choices}/>
    }
    <div class="with-aside">
      <div class="stack roomy">
        <p class="prose">{@advert.description}</p>
        if @note is some(note)
            and @choices is some(choices)
            and choices.may_send_notes
            and is_offered_to(choices, @listing) {
          <NoteForm listing={@listing} note={note} stage={choices.stage}/>
        }
      </div>
      <SupervisorCard listing={@listing}>
        if @choices is some(choices) { <ChooseButton listing={@listing} choices={choices}/> }
      </SupervisorCard>
    </div>
  </main>
}

view SupervisorCard(listing: Listing, children: view()) {
  <aside class="card stack first-on-phone">
    <Contact name={listing.supervisor} email={listing.supervisor_email}/>
    <dl class="limits">
      <dt>"This project takes up to"</dt>
      <dd>{students(listing.advert.size)}<PlacesLeft count={listing.places_left}/></dd>
      <dt>"All their projects take up to"</dt>
      <dd>{students(listing.load)}<PlacesLeft count={listing.load_left}/></dd>
    </dl>
    <div class="row">children()</div>
  </aside>
}
