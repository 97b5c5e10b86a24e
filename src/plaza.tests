import test_tabs { css }
import server/scenarios
import ./main { play }
import ./people { invited }

test "a collector sees each lane, and the walk to it" with scenarios, test_tabs {
  play(() => {
    tab = invited("ann").0.open_tab("/plaza")
    expect tab.texts(css(".booth b"))
      == ["Office", "1", "2", "3", "4", "5", "6", "7", "8", "9", "10"]
    expect tab.texts(css(".crossing")).join(",")
      == "2 min,1 min,1 min,1 min,1 min,4 min,1 min,1 min,1 min,1 min"
  })
}
