// Narrowing a list of projects or students by words and by area.
import text_search
import ../../share/physics { Area }

pub view FilterBar(label: Str, edit search: Text, edit area: Area?) {
  <div class="filter-bar">
    <input type="search" aria-label={label} placeholder={label} value={edit @search}/>
    <select aria-label="Area" value={edit @area}>
      <option value="">"All areas"</option>
      for choice in Area.all { <option value={choice.name}>{choice.label}</option> }
    </select>
  </div>
}

pub fn has_every_word(text: Str, search: Str) -> Bool {
  search.words().list().all(word => text_search.contains(text, word))
}
