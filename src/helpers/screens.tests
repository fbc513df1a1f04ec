// Steps that scenes take in a tab, and what they read back from it.
import test_tabs { BrowserTab, css }
import server/scenarios { becomes_true, wait }

pub fn await_headline(tab: BrowserTab, headline: Str) {
  expect becomes_true(60s, () => tab.texts(css("h1")) == [headline])
  wait(1s)  // The page ignores a click on something that has only just appeared.
}

// `choice` is a button's name, as in "Straight: Cylinder".
pub fn glue_by_hand(tab: BrowserTab, first: Str, second: Str, choice: Str) {
  tab.click("Edge {first}")
  tab.click("Edge {second}")
  tab.click(choice)
  tab.click("Glue {first} to {second}")
}

// What the scoreboard says under each target, or "" if it says nothing.
pub fn reaches(tab: BrowserTab) -> List<Text> {
  [1, 2].map(place => tab.texts(css(".player:nth-of-type({place}) .reach")).join(""))
}

// The marks on each move.
pub fn marks(tab: BrowserTab) -> List<Text> {
  List.filled_by(tab.count(css(".move")), made => {
    tab.texts(css(".moves li:nth-of-type({made + 1}) .marks > span")).join(". ")
  })
}

pub fn forecast(tab: BrowserTab) -> Text { tab.texts(css(".forecast strong")).join("") }

// Each row's cells, with spaces between them.
pub fn standings(tab: BrowserTab) -> List<Text> {
  tab.texts(css(".standings td")).chunks(5).map(row => row.join(" "))
}
