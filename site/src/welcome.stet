// What a visitor sees: the sign-in form, beside a small picture of what the sheet does.
import ./sign_in { SignInForm }

pub view Welcome() {
  <main class="welcome">
    <div class="pitch">
      <h1>"Break sheet"</h1>
      <p>"Claim a break that a relief can really get to, with no call on the radio."</p>
      <Sketch/>
    </div>
    <SignInForm/>
  </main>
}

view Sketch() {
  <svg
    viewBox="0 0 400 160"
    role="img"
    aria-label="A relief's route through three breaks, with open times beside it"
  >
    for lane in 0..4 {
      <line class="road" x1="0" x2="400" y1="{lane * 40 + 40}" y2="{lane * 40 + 40}"/>
      <text x="8" y="{lane * 40 + 26}">"{lane + 1}"</text>
    }
    <polyline points="40,0 48,20 108,20 118,60 178,60 200,140 290,140"/>
    for (x, y, width) in [(52, 8, 52), (122, 48, 52), (204, 128, 86)] key x {
      <rect class="held" x="{x}" y="{y}" width="{width}" height="24" rx="5"/>
    }
    for column in 0..5 {
      <rect class="open" x="{304 + column * 17}" y="88" width="15" height="24" rx="3"/>
    }
  </svg>
}
