import ../../src/projects { Advert }

pub fn places(count: Int) -> Text { count.with_noun("place", "places") }

pub view ProjectTags(advert: Advert) {
  <p class="tags">
    <span class="badge hue-{Int(advert.area) % 6 + 1}">{advert.area.label}</span>
    <span>{advert.method.label}</span>
    <span>{places(advert.size)}</span>
  </p>
}
