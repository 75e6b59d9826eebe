// All the projects on offer.
import locale
import ../../share/physics { Area }
import ../../src/catalog { Listing }
import ./filter_bar { FilterBar, has_every_word }
import ./layout { Shell }
import ./my_choices { ChooseButton, MyChoices, TwoStageNotice }
import ./project_tags { full_warning, ProjectTags }
import ../../src/choices

view CatalogScreen(edit search: Text = "", edit area: Area? = none) at "/projects" in Shell {
  live listings = await Server.catalog.list()
  live choices = await Server.choices.mine()
  live shown = matching(@listings, @search, @area)

  <title>"Projects"</title>
  <main class="flow">
    <hgroup>
      <h1>"Projects"</h1>
      <p>"{@listings.size.with_noun("project", "projects")} on offer"</p>
    </hgroup>
    if @choices is some(choices) { <TwoStageNotice choices={choices}/> }
    <div class.with-aside={@choices is not none}>
      <div class="stack">
        <FilterBar label="Search projects" search={edit @search} area={edit @area}/>
        if @listings.is_empty() {
          <p class="empty">"No projects have been advertised yet."</p>
        } else if @shown.is_empty() {
          <p class="empty">"No project matches that."</p>
        }
        <ul class="list catalog">
          for listing in @shown {
            <li>
              <ListingSummary listing={listing}/>
              if @choices is some(choices) { <ChooseButton listing={listing} choices={choices}/> }
            </li>
          }
        </ul>
      </div>
      if @choices is some(choices) {
        <aside class="if-room"><MyChoices choices={choices} others={@listings}/></aside>
      }
    </div>
  </main>
}

fn matching(listings: [Listing], search: Str, area: Area?) -> List<Listing> {
  var found = listings.filter(listing => {
    advert = listing.advert
    text = "{advert.title} {listing.supervisor} {advert.method.label} {advert.description}"
    (area is none or area == advert.area) and has_every_word(text, search)
  })

  locale.sort_by(edit found, listing => listing.advert.title)
  found
}

view ListingSummary(listing: Listing) {
  <div class="summary">
    <h3><a href="/projects/{listing.id}">{listing.advert.title}</a></h3>
    <ProjectTags
      advert={listing.advert}
      supervisor={listing.supervisor}
      places_left={listing.places_left}
      warning={full_warning(listing)}
    />
    <p class="excerpt">{listing.advert.description}</p>
  </div>
}
