// A supervisor can do anything on a sheet for someone who asks by radio.
import ../../src/people
import ../../src/roles { Role }

// Whose panel is shown above the grid.
pub data Subject { id: Text, role: Role }

pub view ActingFor(subject: Subject?, on.choose: Subject?) {
  live everyone = Server.people.list()
  live working = (@everyone else []).filter(it => not it.is_disabled).sorted_by(it => it.name[..])

  fn choose(id: Str) {
    person = @working.first_where(it => it.id == id)
    on.choose(person.map(it => Subject { id: it.id, role: it.role }))
  }

  <div class="row">
    <label>
      "Act for"
      <select value={subject?.id else ""} on.change={choose(value)}>
        <option value="">"Nobody"</option>
        for (role, heading) in [(Role.collector, "Collectors"), (Role.relief, "Reliefs")] key role {
          <optgroup label={heading}>
            for person in @working if person.role == role {
              <option value={person.id}>{person.name}</option>
            }
          </optgroup>
        }
      </select>
    </label>
    <p class="muted">
      if @everyone is not none and @working.all(it => it.role is :supervisor | :admin) {
        "Nobody works here yet. "
        <a href="/people">"Invite collectors and reliefs"</a>
      } else if subject is none {
        "Set a lane, a break or hours for someone who radios in. To reassign a break, press it."
      }
    </p>
  </div>
}
