// Windows, the gap, and what the page makes of them.
import calls { Edit }
import random { Rng }
import test_tabs { BrowserTab, css }
import server/scenarios { kill, start, TestClient, wait }
import ../share/allowance { BreakKind }
import ../share/shifts { Minute, Span }
import ../share/spacing { Elapsed, Gap, longest_stretch, Spacing, usual_spacing, Window }
import ./admin { change_plaza, set_spacing }
import ./breaks { Opening }
import ./caps
import ./crew {
  collector, collector_tomorrow, raj_on_duty, raj_tomorrow, relief, supervisor, Worker,
}
import ./hours
import ./logins { signed_in }
import ./main { play }
import ./model { any_spacing }
import ./plaza
import ./samples { at, span, tomorrow }
import ./screens { runs }

with scenarios

test "windows and the gap go in steps of five minutes, within their limits" {
  expect Elapsed.of(each(0, 5, 480)) is not none and Elapsed.of(each(-5, 7, 485)) is none
  expect Gap.of(each(0, 5, 120)) is not none and Gap.of(each(-5, 44, 125)) is none
}

test "an admin changes a window and the gap, which alters no break" with test_tabs {
  play(() => {
    (_, ann, admin) = (raj_on_duty(), collector("Ann", 3), signed_in("admin"))
    _ = (ann.book(at(10)), ann.book(at(11), kind: :meal))
    (before, tab) = (ann.board().breaks, admin.open_tab("/plaza"))
    expect tab.texts(css("fieldset option:checked"))
      == ["1:00", "3:00", "3:00", "5:00", "5:15", "7:15"]
    expect tab.value("Gap between breaks, in minutes") == "45"

    tab.type("Meal from", "300")
    tab.type("Meal to", "180")
    tab.click("Save the windows")
    expect tab.is_visible("A window can't run backward.")
    tab.type("Meal to", "300")
    tab.type("Gap between breaks, in minutes", "92")
    tab.click("Save the windows")
    expect tab.is_visible("Enter 0 to 120 minutes, in steps of 5.")
    expect admin.send(Server.plaza.spacing()) == usual_spacing()
    tab.type("Gap between breaks, in minutes", "90")
    tab.click("Save the windows")

    // They outlast a change to the rest of the plaza, and a restart.
    change_plaza(admin, plaza => { plaza.name = "North gate" })
    kill()
    start([])
    expect admin.send(Server.plaza.spacing())
      == Spacing { ..usual_spacing(), meal: Window { from: 300, to: 300 }, gap: 90 }
    expect ann.board().breaks == before
  })
}

test "a supervisor can't change the windows or the gap" with test_tabs {
  play(() => {
    sue = supervisor().client
    expect not sue.open_tab("/plaza").is_visible("Save the windows")
    expect set_spacing(sue, spacing => { spacing.gap = 90 }) fails e and e.kind is :forbidden
  })
}

test "the server refuses a window that runs backward, whatever the page sends" {
  play(() => {
    admin = signed_in("admin")
    was = admin.post_call(Server.plaza.spacing()).body
    (end, status) = each(("180", 200), ("175", 400))
    now = was.replace(`"to":300`, `"to":` + end)
    reply =
      admin.post("/_calls/plaza/change_spacing", `{"change":{"was":` + "{was},\"now\":{now}}}")
    expect now != was and reply.status() == status
  })
}

// ## Highlights

test "the highlights are in the window and keep the gap, and other times can still be claimed"
    with test_tabs {
  play(() => {
    (_, ann) = (raj_tomorrow(), collector_tomorrow("Ann", 3))
    tab = ann.open()
    expect runs(tab, ".best") == ["07:00–09:00"] and tab.is_visible("Claim 08:00")
    expect tab.texts(css(".window")) == ["Rest 1 window, 07:00–09:00"]
    expect tab.attribute(css(".window"), "style") == "--from: 60; --to: 185;"
    expect tab.count(css(".panel .warning")) == 0
    tab.click("08:45, 8 min of extra walking")
    tab.click("Claim 08:45")
    expect tab.count(css(".window")) == 0

    tab.click("Pick a time for Meal")
    expect runs(tab, ".best") == ["09:45–11:00"] and tab.is_visible("Claim 10:00")
    expect tab.texts(css(".window")) == ["Meal window, 09:00–11:00"]

    set_spacing(signed_in("admin"), spacing => { spacing.gap = 90 })
    wait(2s)
    expect runs(tab, ".best") == ["10:30–11:00"] and ann.open().is_visible("Claim 10:30")

    // On the page that was already open, the selected time doesn't change by itself.
    expect tab.is_visible("Claim 10:00")
    tab.click("10:30 is suggested")
    expect tab.is_visible("Claim 10:30")
    tab.click("09:05, no extra walking")
    expect tab.texts(css(".panel .warning"))
      == ["That's close to Rest 1, inside the 90-minute gap."]
    expect not tab.screen().contains("would waste less walking")
    tab.click("Claim 09:05")
    expect ann.breaks() == ["08:45 Ann lane 3 by Raj", "09:05 Ann lane 3 by Raj"]
  })
}

test "less walking outside the window isn't highlighted" with test_tabs {
  play(() => {
    _ = relief("Raj", span(at(6), at(11)), sheet: tomorrow())
    _ = relief("Mo", span(at(11), at(14)), sheet: tomorrow())
    _ = collector_tomorrow("Ann", 3).book(at(12), kind: :second_rest)
    tab = collector_tomorrow("Bo", 4).open()
    expect runs(tab, ".best") == ["07:00–09:00"]
    expect tab.count(css(".best [data-tip$='10 min of extra walking']")) == 25
    tab.click("12:20, 2 min of extra walking")
    expect tab.is_visible("Claim 12:20") and not tab.is_visible("Least walking")
    expect tab.texts(css(".panel .warning")) == ["That's outside its window, 07:00–09:00."]
    expect not tab.screen().contains("would waste less walking")
  })
}

test "if no time in the window is open, those that keep the gap are highlighted" with test_tabs {
  play(() => {
    (_, ann) = (raj_tomorrow(), collector_tomorrow("Ann", 3))
    _ = ann.book(at(10), kind: :meal)
    supervisor().send(Server.caps.set(tomorrow(), span(at(7), at(9, minute: 15)), 0))
    tab = ann.open()
    expect tab.is_visible("No time in its window is open. The highlights are outside the window.")
    expect runs(tab, ".best") == ["06:10–06:45", "11:15–13:35"] and tab.is_visible("Claim 06:45")
    expect runs(tab, ".open") == ["09:15–09:40", "10:35–11:10"]
  })
}

test "if no open time keeps the gap, all of them are highlighted, whatever their window"
    with test_tabs {
  play(() => {
    (raj, ann) =
      (relief("Raj", span(at(8), at(10)), sheet: tomorrow()), collector_tomorrow("Ann", 3))
    _ = ann.book(at(8, minute: 40), kind: :meal)
    tab = ann.open()
    expect tab.is_visible(
      "No open time keeps the 45-minute gap, so the highlights go by walking alone."
    )
    expect runs(tab, ".best") == ["08:10–08:20", "09:15–09:35"] and tab.is_visible("Claim 08:10")

    raj.send(Server.hours.sign_up(tomorrow(), raj.id, span(at(10), at(10, minute: 30))))
    wait(2s)
    expect tab.is_visible(
      "No open time in its window keeps the 45-minute gap. The highlights are outside the window."
    )
    expect runs(tab, ".best") == ["09:55–10:05"]
  })
}

test "the earlier time is suggested on a tie, and a break that's moving keeps no gap from itself"
    with test_tabs {
  play(() => {
    (_, ann, admin) = (raj_tomorrow(), collector_tomorrow("Ann", 3), signed_in("admin"))
    set_spacing(admin, spacing => { spacing.first_rest = Window { from: 60, to: 75 } })
    tab = ann.open()
    tab.click("Claim 07:05")
    tab.click("Move Rest 1")
    expect runs(tab, ".best") == ["07:00–07:15"] and tab.is_visible("Move to 07:10")

    // Its own time is now the only highlight, but it can still be moved.
    set_spacing(admin, spacing => { spacing.first_rest = Window { from: 65, to: 65 } })
    tab.reload()
    tab.click("Move Rest 1")
    expect runs(tab, ".best") == ["07:05–07:05"] and tab.is_visible("Move to 07:00")
  })
}

// Tries each rule of NOTES.md in turn, on the times that are open. `others` are the collector's
// other breaks.
fn plain_highlights(
  open: [Opening],
  kind: BreakKind,
  others: [Span],
  spacing: Spacing,
) -> List<Int> {
  window = [spacing.first_rest, spacing.meal, spacing.second_rest][Int(kind)]
  spaced = open.filter(it => others.all(other => {
    other.to + spacing.gap <= it.start or it.start + kind.minutes + spacing.gap <= other.from
  }))

  var pool = spaced.filter(it => window.from <= it.start <= window.to)
  if pool.is_empty() { pool = spaced }
  if pool.is_empty() { pool = open.filter(_ => true) }
  least = pool.filter_map(it => it.offer?.extra_walk).min()
  pool.filter(it => it.offer?.extra_walk == least).map(it => Int(it.start))
}

test "the highlights are the plain rule's, whatever the windows and the gap" (seed: u32) {
  set_time_limit(5m)
  play(() => {
    var rng = random.new(seed)
    for name in ["Raj", "Mo"] {
      from = rng.below(300)
      _ = relief(name, span(from, from + 60 + rng.below(120)), sheet: tomorrow())
    }

    (admin, crew) =
      (signed_in("admin"), [collector_tomorrow("Ann", 3), collector_tomorrow("Jo", 8)])
    for _ in 0..10 {
      (spacing, ann, kind) =
        (any_spacing(edit rng), crew[rng.below(2)], BreakKind.all[rng.below(3)])
      set_spacing(admin, saved => { saved = spacing })
      others = BreakKind.all.filter(it => it != kind).filter_map(it => ann.booking(kind: it)?.span)
      open = ann.openings(kind).filter(it => it.offer is not none)
      expect open.filter(it => it.offer?.is_best == true).map(it => Int(it.start))
        == plain_highlights(open, kind, others, spacing)
      if rng.choice(open) is some(opening) { _ = ann.book(opening.start, kind: kind) }
    }
  })
}

// ## Who is short

test "a stretch counts from the shift's start, between breaks, and to its end" {
  expect longest_stretch([], 540) == 540
  expect longest_stretch([span(0, 15)], 480) == 465
    and longest_stretch([span(450, 480)], 480) == 450
  expect longest_stretch([span(400, 415), span(30, 45), span(100, 130)], 480) == 270
}

fn short_list(tab: BrowserTab) -> List<Text> {
  columns = [tab.texts(css(".short b")), tab.texts(css(".short small")), tab.texts(css(".stretch"))]
  List.filled_by(columns[0].size, i => "{columns[0][i]}: {columns[1][i]}, {columns[2][i]}")
}

// Claims Rest 1, the meal and Rest 2, for as many as have a time.
fn book_each(collector: Worker, starts: [Minute]) {
  for i, start in starts { _ = collector.book(start, kind: BreakKind.all[i]) }
}

test "the supervisor sees who is short of breaks, longest stretch first" with test_tabs {
  play(() => {
    (_, tab) = (raj_tomorrow(), supervisor(sheet: tomorrow()).open())
    expect tab.is_visible("Nobody is short.")

    book_each(collector_tomorrow("Ann", 3), [at(6, minute: 30), at(7), at(8)])
    book_each(collector_tomorrow("Bo", 4), [at(9), at(11)])
    book_each(collector_tomorrow("Cy", 5), [at(8, minute: 30), at(10), at(12, minute: 15)])
    di = collector_tomorrow("Di", 6)
    wait(2s)
    expect short_list(tab) == [
      "Lane 6, Di: All three unclaimed, 8 h",
      "Lane 3, Ann: None unclaimed, 5 h 45 min",
      "Lane 4, Bo: Rest 2 unclaimed, 3 h",
    ]
    expect not di.open().is_visible("Short of breaks")
  })
}

test "a stretch of just four hours isn't short of breaks, and a tie goes by lane" with test_tabs {
  play(() => {
    _ = (raj_tomorrow(), collector_tomorrow("Al", 10), collector_tomorrow("Zoe", 2))
    (ann, sue) = (collector_tomorrow("Ann", 3), supervisor(sheet: tomorrow()))
    book_each(ann, [at(10), at(11), at(13)])
    tied: List<Text> = [
      "Lane 2, Zoe: All three unclaimed, 8 h",
      "Lane 10, Al: All three unclaimed, 8 h",
    ]
    expect short_list(sue.open()) == tied
    _ = ann.book(at(10, minute: 5))
    expect short_list(sue.open())[2] == "Lane 3, Ann: None unclaimed, 4 h 5 min"
  })
}
