// The select in which a form's person is chosen.
import ./desk
import ./marks { Handle }

// If the person who was chosen is gone, the choice doesn't pass to whoever has their number.
pub view PersonField(label: Str, edit chosen: Handle?, ...select) {
  live who = desk.number_of(@chosen)

  <label>
    {label}
    <select
      value={@who}
      on.change={@chosen = value.map(person => desk.handle(:person, person))}
      ...
    >
      <option value="">
        if @chosen is some(lost) and @who is none {
          "{lost.name} (gone)"
        } else {
          "Choose a person"
        }
      </option>
      for person, member in desk.plan.rota.people key person {
        <option value="{person}">{member.profile.name}</option>
      }
    </select>
  </label>
}
