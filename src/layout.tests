// Scenes for what all the screens share.
import test_tabs { css }
import server/scenarios
import ./main { play }
import ./rulings { office_with_look_alike }

with scenarios

test "each link in the bar opens its screen, and no link there lacks an address" with test_tabs {
  play(() => {
    tab = office_with_look_alike().cora.open_tab("/profile")
    var headings = List<Text>()
    for label in tab.texts(css("nav a")) {
      tab.click(css("nav a", text: label))
      expect tab.texts(css("header nav [aria-current]")) == [label]
      expect tab.count(css("a:not([href])")) == 0
      headings.extend(tab.texts(css("h1")))
    }

    expect headings == ["Month end", "Items by age", "Look-alikes", "Accounts", "People"]
  })
}
