// Small pieces that several screens draw.
import avatar { Avatar }

// A dot for each place, which is solid if the place is taken.
pub view Seats(taken: Int, limit: Int) {
  <span class="seats">
    <span class="dots" aria-hidden="true">
      for seat in 0..limit { <i class.taken={seat < taken}></i> }
    </span>
    "{taken} of {limit}"
  </span>
}

// Titles are left out, or every supervisor's initials would begin with D or P.
pub view Initials(name: Str) {
  <Avatar
    name={name.words().list().filter(word => word is not "Dr" | "Dr." | "Prof" | "Prof.").join(" ")}
  />
}

pub view Contact(name: Str, email: Text?) {
  <div class="person">
    <Initials name={name}/>
    <div>
      <strong>{name}</strong>
      if email is some(address) { <small><a href="mailto:{address}">{address}</a></small> }
    </div>
  </div>
}
