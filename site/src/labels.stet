// How a housemate or a job is named, on every screen.
import avatar { Avatar }
import icons { Icon }
import ../../share/board { Housemate, ShownPick }
import ../../share/jobs { Job, Room }
import ./wording { method_label }

// Each seat has a color, which style.css gives out.
pub view Face(housemate: Housemate) {
  <Avatar name={housemate.typed_name.for_avatar()} class="face seat-{housemate.seat}"/>
}

pub view NameTag(housemate: Housemate, shows_wish_list: Bool = true) {
  <span class="name-tag">
    <Face housemate={housemate}/>
    <span class="words">
      <strong>{housemate.name}</strong>
      if housemate.is_me { <small class="muted">"you"</small> }
      if shows_wish_list and housemate.has_wish_list {
        <small class="has-list"><Icon name={icons.heart}/>"has a list"</small>
      }
    </span>
  </span>
}

pub view RoomIcon(room: Room) {
  <span class="room-icon">
    match room {
      :kitchen => <Icon name={icons.cooking_pot}/>
      :bathroom => <Icon name={icons.bath}/>
      :living_room => <Icon name={icons.sofa}/>
      :bedrooms => <Icon name={icons.bed_double}/>
      :laundry => <Icon name={icons.washing_machine}/>
      :outside => <Icon name={icons.trees}/>
      :all_over => <Icon name={icons.house}/>
    }
  </span>
}

pub view JobLabel(job: Job) {
  <span class="line">
    <RoomIcon room={job.room}/>
    <span class="two-lines">
      <strong>{job.name()}</strong><small>"{job.room.label} · {job.minutes} min"</small>
    </span>
  </span>
}

pub view PickLine(pick: ShownPick) {
  <span class="line">
    <span class="rank">{pick.number}</span>
    <Face housemate={pick.housemate}/>
    <span class="two-lines">
      <strong>{pick.job.full_name()}</strong>
      <small>
        <span>{pick.housemate.name}</span>" · "
        <span>"{pick.job.minutes} min"</span>" · "
        <span>{method_label(pick.method)}</span>
      </small>
    </span>
  </span>
}
