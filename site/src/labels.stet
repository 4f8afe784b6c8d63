// How a housemate or a job is named, on every screen.
import avatar { Avatar }
import ../../share/board { Housemate }

// Each seat has a color, which style.css gives out.
pub view Face(housemate: Housemate) {
  <Avatar name={housemate.name} class="face seat-{housemate.seat}"/>
}

pub view NameTag(housemate: Housemate) {
  <span class="name-tag">
    <Face housemate={housemate}/>
    <strong>{housemate.name}</strong>
    if housemate.is_me { <small class="muted">"you"</small> }
  </span>
}
