// Fills a tab's album, as another tab would. The saved forms are written out here, so that a change
// to one shows.
import json
import test_tabs { BrowserTab }
import ../homes { Home }
import ../morning { Pastime }

// The pastime that earns each keepsake, in the keepsakes' order. It's written by hand, and not
// taken from the table that the page goes by.
pub const earning_all: List<(Home, Pastime)> = [
  (:terrace, :lingering),
  (:bakery, :breakfast),
  (:boat, :outdoors),
  (:avenue, :outdoors),
  (:cottage, :breakfast),
  (:annex, :breakfast),
]

pub fn store_found(tab: BrowserTab, found: [Home]) {
  entries = found.map(home => json.fill("?", home.name))
  tab.store(:local, "mornings", `{"mornings":[` + entries.join(",") + "]}")
}

pub fn store_had(tab: BrowserTab, had: [(Home, Pastime)]) {
  entries =
    had.map(((home, pastime)) => json.fill(`{"home":?,"pastime":?}`, home.name, pastime.name))
  tab.store(:local, "pastimes", `{"had":[` + entries.join(",") + "]}")
}

// All six mornings are found, and all six keepsakes earned.
pub fn store_full_album(tab: BrowserTab) {
  store_found(tab, Home.all)
  store_had(tab, earning_all)
}
