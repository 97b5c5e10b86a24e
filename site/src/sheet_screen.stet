// The first screen, which will have the break sheet.
import ./frames { Shell }

view CurrentSheet() at "/" in Shell { <main class="flow"><h1>"Break sheet"</h1></main> }
