// A student's place, and what blocked each of their higher choices.
import ../../src/catalog { Listing }
import ../../src/matching/obstacles { Obstacle }
import ../../src/results { MissedChoice, StudentResult }
import ./parts { Contact }
import ./project_tags { ProjectTags, students }
import ./ranked_list { ordinal }

pub view StudentResultView(result: StudentResult) {
  if result.place is some(listing) {
    <Place listing={listing} choice={result.missed.size + 1}/>
  } else {
    <div class="card stack result">
      <h2>"You weren't placed in this round"</h2>
      <p>
        if result.missed.is_empty() { "Your list was empty when it closed. " }
        "Talk to the coordinator, who can open another round for the places that are left."
      </p>
    </div>
  }
  if not result.missed.is_empty() {
    <div class="stack">
      <h2>
        if result.place is none {
          "What blocked your choices"
        } else {
          "What blocked your higher choices"
        }
      </h2>
      <ol class="list missed">
        for at, choice in result.missed key choice.listing.id { <Missed choice={choice} at={at}/> }
      </ol>
    </div>
  }
}

view Place(listing: Listing, choice: Int) {
  <div class="card stack result placed">
    <p class="eyebrow">"You've been placed on your {ordinal(choice)} choice"</p>
    <div class="summary">
      <h2><a href="/projects/{listing.id}">{listing.advert.title}</a></h2>
      <ProjectTags advert={listing.advert}/>
    </div>
    <Contact name={listing.supervisor} email={listing.supervisor_email}/>
  </div>
}

view Missed(choice: MissedChoice, at: Int) {
  live listing = choice.listing

  <li>
    <span class="rank">"{at + 1}"</span>
    <div class="summary">
      <h3><a href="/projects/{@listing.id}">{@listing.advert.title}</a></h3>
      <p class="tags">
        <ObstacleBadge obstacle={choice.obstacle}/><span class="reason">{reason(choice)}</span>
      </p>
    </div>
  </li>
}

view ObstacleBadge(obstacle: Obstacle) {
  match obstacle {
    :project_full => <span class="badge primary">"Project's size"</span>
    :supervisor_full => <span class="badge warning">"Supervisor's load"</span>
    :not_offered => <span class="badge">"No offer"</span>
    :withdrawn => <span class="badge">"Withdrawn"</span>
  }
}

fn reason(choice: MissedChoice) -> Text {
  Listing { advert, supervisor, load, .. } = choice.listing
  match choice.obstacle {
    :project_full if advert.size == 1 => "Its only place went to another student."
    :project_full => "Its {advert.size} places went to other students."
    :supervisor_full if load == 0 =>
      "The project had room, but {supervisor} took no students in this round."
    :supervisor_full => "The project had room, but {supervisor} takes {students(load)} in all, and that load was filled."
    :not_offered => "Neither limit was reached, but no place was offered to you."
    :withdrawn => "It was withdrawn before the round closed."
  }
}
