// The words and labels that describe a project wherever it's shown.
import ../../share/physics { Area }
import ../../src/catalog { Listing }
import ../../src/projects { Advert }

pub fn places(count: Int) -> Text { count.with_noun("place", "places") }
pub fn students(count: Int) -> Text { count.with_noun("student", "students") }

pub view AreaBadge(area: Area) {
  <span class="badge hue-{Int(area) % 6 + 1}">{area.label}</span>
}

// Goes beside a size or a load. There's only a count while a follow-up is open.
pub view PlacesLeft(count: Int?) {
  if count is some(left) {
    <span class="badge places-left" class.warning={left == 0}>"{places(left)} left"</span>
  }
}

// In a follow-up, a project can have places left that its supervisor's load has no room for.
pub fn full_warning(listing: Listing) -> Text? {
  if listing.load_left == 0 { "{listing.supervisor} is full" } else { none }
}

pub view ProjectTags(
  advert: Advert,
  supervisor: Str? = none,
  places_left: Int? = none,
  warning: Text? = none,
) {
  <p class="tags">
    if supervisor is some(name) { <strong>{name}</strong> }
    <AreaBadge area={advert.area}/>
    <span>{advert.method.label}</span>
    <span>{places(advert.size)}</span>
    <PlacesLeft count={places_left}/>
    if warning is some(text) { <strong class="warning">{text}</strong> }
  </p>
}
