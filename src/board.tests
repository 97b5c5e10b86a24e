// What the grid draws, compared with answers that were worked out by hand.
import test_tabs { css }
import server/scenarios
import ./crew { at, collector, relief }
import ./main { play }
import ./sheet { span }

with scenarios, test_tabs

test "the grid has each break in its lane, and the route that joins them" {
  play(() => {
    _ = relief("Raj Patel", span(at(9), at(14)))
    (ann, bo, jo) = (collector("Ann", 3), collector("Bo", 4), collector("Jo", 10))
    _ = jo.book(at(11), kind: :meal)
    _ = ann.book(at(10))
    _ = relief("Mia", span(at(9), at(14)))
    _ = bo.book(at(10))

    tab = ann.open()
    expect tab.texts(css(".lane .break")) == ["RP", "Mi", "RP"]
    expect tab.name_of(css(`[data-lane="10"] .break button`))
      == "Jo, lane 10, 11:00–11:30, covered by Raj Patel"
    expect tab.attribute(css(`[data-lane="10"] .away`), "style") == "--from: 300; --to: 330;"
    expect tab.attribute(css(`[data-lane="10"] .swaps`), "style") == "--from: 298; --to: 332;"

    // Raj leaves the office at 09:54 for lane 3, leaves that at 10:48 for lane 10, and then
    // returns.
    expect tab.attribute(css(".relief-1 polyline:first-child"), "points")
      == "234,5 238,35 288,35 298,105 332,105 346,5"
    expect tab.texts(css(".reliefs .who small")) == ["Walks 28 min", "Walks 10 min"]
    expect tab.texts(css(".reliefs .break")) == ["3", "10", "4"]
  })
}
