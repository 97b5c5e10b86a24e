// The plaza's layout, which decides how long each walk takes.
import icons { Icon }
import ../../src/account
import ../../src/layout { Layout }
import ../../src/plaza
import ./frames { Shell }
import ./plaza_form { PlazaForm }
import ./spacing_form { SpacingForm }

view PlazaScreen() at "/plaza" in Shell {
  live plaza = await Server.plaza.show()
  live spacing = await Server.plaza.spacing()
  live me = await Server.account.me()
  live swap = @plaza.layout.swap.with_noun("minute", "minutes")

  <title>"Plaza"</title>
  <main class="flow">
    <hgroup>
      <h1>{@plaza.name}</h1>
      <p>
        "A relief crosses every lane on their way, and a drawer swap takes {@swap} at each end of a break."
      </p>
    </hgroup>
    <PlazaMap layout={@plaza.layout}/>
    if @me.is_admin {
      <PlazaForm plaza={@plaza}/>
      <SpacingForm spacing={@spacing}/>
    }
  </main>
}

// Draws the booths in a line, with gaps as wide as the walks between them are long.
view PlazaMap(layout: Layout) {
  <ol class="map" aria-label="The booths, in walking order" tabindex="0">
    <li class="booth office"><Icon name={icons.building}/><b>"Office"</b></li>
    for i, lane in layout.lanes key i {
      <li class="crossing" style.flex-grow="{lane.crossing}">"{lane.crossing} min"</li>
      <li class="booth"><b>"{i + 1}"</b><small>{lane.label}</small></li>
    }
  </ol>
}
