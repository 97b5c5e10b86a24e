// What the button that claims a break does while the sheet changes under it.
import calls { Seen }
import random { Rng }
import test_tabs { BrowserTab, css }
import server/scenarios { wait }
import ../share/allowance { BreakKind }
import ../share/shifts { Minute }
import ./breaks
import ./crew { collector, collector_tomorrow, raj_on_duty, raj_tomorrow, supervisor, Worker }
import ./main { play }
import ./samples { at, tomorrow }

with scenarios, test_tabs

// The words on the button that claims or moves a break, if there is one.
fn button(tab: BrowserTab) -> Text? { tab.texts(css(".bar .primary")).first() }

test "the page stays on the break that was picked, and says if that one is claimed elsewhere" {
  play(() => {
    (_, ann) = (raj_tomorrow(), collector_tomorrow("Ann", 3))
    tab = supervisor(sheet: tomorrow()).open()
    tab.type("Act for", ann.id)
    tab.type("Start time", "{at(8, minute: 30)}")
    expect button(tab) == "Claim 08:30"
    rest = Seen.of(ann.book(at(8, minute: 30)))
    wait(2s)
    expect button(tab) is none
    expect tab.is_visible("Rest 1 has changed. It was claimed for 08:30. Pick a break to go on.")

    tab.click("Pick a time for Meal")
    tab.type("Start time", "{at(10, minute: 30)}")
    ann.send(Server.breaks.cancel(tomorrow(), rest))
    wait(2s)
    tab.click("Claim 10:30")
    expect ann.breaks() == ["10:30 Ann lane 3 by Raj"] and ann.booking(:meal) is not none
    expect not tab.screen().contains("has changed")
  })
}

test "a break that's moved or canceled while it's being moved says so, and offers no button" {
  is_canceled = each(false, true)
  play(() => {
    (_, ann, sue) = (raj_tomorrow(), collector_tomorrow("Ann", 3), supervisor())
    (rest, tab) = (Seen.of(ann.book(at(8))), ann.open())
    tab.click("Move Rest 1")
    expect button(tab) is not none
    if is_canceled {
      sue.send(Server.breaks.cancel(tomorrow(), rest))
    } else {
      _ = sue.send(ann.claiming(at(9)))
    }

    wait(2s)
    how = if is_canceled { "given back or canceled" } else { "moved to 09:00" }
    expect tab.is_visible("Rest 1 has changed. It was {how}. Pick a break to go on.")
    expect button(tab) is none
  })
}

test "a break that begins while it's being moved isn't swapped for another" {
  play(() => {
    (_, ann) = (raj_on_duty(), collector("Ann", 3))
    _ = ann.book(at(9, minute: 30))
    tab = ann.open()
    tab.click("Move Rest 1")
    tab.type("Start time", "{at(10, minute: 30)}")
    expect button(tab) == "Move to 10:30"
    wait(28m + 30s)
    expect button(tab) is none
    expect tab.is_visible("Rest 1 has begun, so it can't be moved. Pick a break to go on.")
    expect ann.breaks() == ["09:30 Ann lane 3 by Raj"]

    tab.click("Pick a time for Meal")
    expect button(tab) == "Claim 10:30" and not tab.screen().contains("has begun")
  })
}

test "the page's own claim isn't told as a change, even while its reply is lost" {
  play(() => {
    (_, ann) = (raj_tomorrow(), collector_tomorrow("Ann", 3))
    tab = ann.open()
    tab.set_network(:lost_reply(3), only: "breaks/book")
    tab.click("Claim 08:00")
    for _ in 0..100 {
      expect not tab.screen().contains("has changed")
      wait(100ms)
    }

    expect tab.is_visible("Rest 1, 08:00–08:15") and button(tab) is none
  })
}

test "a press that's overtaken by a change to its break claims nothing, and the page says why" {
  play(() => {
    (_, ann) = (raj_tomorrow(), collector_tomorrow("Ann", 3))
    tab = ann.open()
    tab.set_network(:late_request(3s), only: "breaks/book")
    tab.click("Claim 08:00")
    _ = ann.book(at(7))
    wait(5s)
    expect ann.breaks() == ["07:00 Ann lane 3 by Raj"] and button(tab) is none
    expect tab.is_visible("Rest 1 has changed. It was claimed for 07:00. Pick a break to go on.")
  })
}

// When the break starts, and whether it has begun.
fn standing(ann: Worker, kind: BreakKind) -> (Minute?, Bool) {
  shown = ann.board().breaks.first_where(it => it.booking.id == ann.own(kind))
  (shown?.booking.span.from, shown?.progress is some(:under_way | :over))
}

fn any_open_time(ann: Worker, kind: BreakKind, edit rng: Rng) -> Minute? {
  openings = ann.openings(kind)
  open = openings.filter(it => it.offer is not none and ann.booking(kind)?.span.from != it.start)
  open.get(rng.below(8))?.start
}

// Something happens to one of Ann's breaks, away from the page.
fn change_elsewhere(ann: Worker, edit rng: Rng) {
  kind = BreakKind.all[rng.below(3)]
  (start, has_begun) = standing(ann, kind)
  if has_begun { return }
  if start is some(minute) and minute < ann.board().now + 20 and rng.chance(0.6) {
    wait(1m * (minute - ann.board().now))
  } else if ann.booking(kind) is some(held) and rng.chance(0.5) {
    ann.send(Server.breaks.cancel(ann.sheet, Seen.of(held)))
  } else {
    _ = ann.book(any_open_time(ann, kind, edit rng) else return, kind: kind)
  }

  wait(2s)
}

test "whatever happens elsewhere, a press is for the break and the time that were picked" (
  seed: u32,
) {
  set_time_limit(5m)
  play(() => {
    var rng = random.new(seed)
    (_, ann) = (raj_on_duty(), collector("Ann", 3))
    tab = ann.open()
    for round in 0..4 {
      // At first, the page itself picks Rest 1 and suggests a time.
      kind = if round == 0 { BreakKind.first_rest } else { BreakKind.all[rng.below(3)] }
      was = standing(ann, kind)
      if was.1 { continue }
      picking = if was.0 is none { "Pick a time for {kind.title}" } else { "Move {kind.title}" }
      if tab.is_visible(picking) { tab.click(picking) }
      start = if round == 0 {
        at(9, minute: 15)
      } else {
        any_open_time(ann, kind, edit rng) else break
      }

      if round > 0 { tab.type("Start time", "{start}") }
      label = button(tab) else panic("an open time has a button")

      var has_changed = false
      for _ in 0..1 + rng.below(3) {
        change_elsewhere(ann, edit rng)
        has_changed = has_changed or standing(ann, kind) != was
        if has_changed {
          expect button(tab) is none and tab.has_text(css("[role=alert]"), "{kind.title} has ")
        } else {
          expect tab.has_text(css(".ticket.picking"), kind.title)
          expect tab.value("Start time") == "{start}" and (button(tab) else label) == label
        }
      }

      if button(tab) is none { continue }
      expected = BreakKind.all.map(it => if it == kind { some(start) } else { standing(ann, it).0 })
      tab.click(label)
      expect BreakKind.all.map(it => standing(ann, it).0) == expected
      expect not tab.screen().contains("Pick a break")
    }
  })
}
