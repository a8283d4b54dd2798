// Where an organizer sets the office's time zone.
import editing { Draft }
import widgets/toasts
import ../../src/office

pub view TimeZoneForm(saved: Text, choices: List<Text>) {
  var draft = Draft.of(saved)

  <form
    class="card"
    edits={edit @draft}
    key={1}
    on.submit={
      await Server.office.set_time_zone(form)
      toasts.show("The time zone has been saved.", kind: :success)
    }
  >
    <label>
      "The office's time zone"
      <select value={edit @draft}>
        for name in choices { <option value={name}>{name}</option> }
      </select>
    </label>
    <p class="muted">
      "A week starts there at 00:00 on Monday. Games that have already been reported stay in their weeks."
    </p>
    <button>"Save"</button>
  </form>
}
