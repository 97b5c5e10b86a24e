// Where an admin says when in a shift each break should fall.
import editing { Draft }
import widgets/toasts
import ../../share/allowance { BreakKind }
import ../../share/shifts { step }
import ../../share/spacing { latest_in_window, Spacing, Window }
import ../../src/plaza
import ./frames { Field }

pub view SpacingForm(spacing: Spacing) {
  var draft = Draft.of(spacing)

  <form
    class="card"
    edits={edit @draft}
    key={1}
    on.submit={
      await Server.plaza.change_spacing(form)
      toasts.show("The windows and the gap have been saved.", kind: :success)
    }
  >
    <h2>"Break windows"</h2>
    <p class="muted">
      "Say when each break should start, in hours since the shift began. These guide the "
      "highlights and “Fill the sheet”. They close no time, and move no break."
    </p>
    <div class="columns">
      <WindowFields kind={:first_rest} window={edit @draft.first_rest}/>
      <WindowFields kind={:meal} window={edit @draft.meal}/>
      <WindowFields kind={:second_rest} window={edit @draft.second_rest}/>
    </div>
    <Field label="Gap between breaks, in minutes" inputmode="numeric" value={edit @draft.gap}/>
    <footer><button class="primary">"Save the windows"</button></footer>
  </form>
}

view WindowFields(kind: BreakKind, edit window: Draft<Window>) {
  <fieldset>
    <legend>{kind.title}</legend>
    <div class="row">
      <select aria-label="{kind.title} from" value={edit @window.from}><ElapsedOptions/></select>
      "to"
      <select aria-label="{kind.title} to" value={edit @window.to}><ElapsedOptions/></select>
    </div>
  </fieldset>
}

view ElapsedOptions() {
  for minutes in 0..=latest_in_window by step {
    <option value="{minutes}">"{minutes / 60}:{(minutes % 60).zero_pad(2)}"</option>
  }
}
