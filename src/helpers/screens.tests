// Opens a campaign's screens, and reads what they show.
import test_tabs { BrowserTab, css }
import server/scenarios { TestClient }

// ## Pyramid

pub fn needs(tab: BrowserTab) -> List<Text> { tab.texts(css(".need strong")) }

// Pledged, likely, out of reach, and the names that are needed.
pub fn figures(tab: BrowserTab) -> List<Text> { tab.texts(css(".stats dt + dd")) }

// The kinds of stone on one level, counting from 1 at the top.
pub fn stones_on(tab: BrowserTab, level: Int) -> Text {
  row = ".tier:nth-child({level}) .stone"
  kinds = List.filled_by(
    tab.count(css(row)),
    i => tab.attribute(css("{row}:nth-child({i + 1})"), "class") else "",
  )
  kinds.map(classes => Text(classes.words().list()[1])).join(" ")
}

pub fn style_of(tab: BrowserTab, selector: Str) -> Text {
  tab.attribute(css(selector), "style") else ""
}

// ## Prospects, and other tables

pub fn open_list(reader: TestClient, campaign_id: Str) -> BrowserTab {
  reader.open_tab("/campaigns/{campaign_id}/prospects")
}

pub fn names_listed(tab: BrowserTab) -> List<Text> { tab.texts(css("tbody a")) }

// The cells of one column, counting from 1.
pub fn column(tab: BrowserTab, number: Int) -> Text {
  tab.texts(css("tbody tr > :nth-child({number})")).join(" | ")
}

// Returns the lines of the file.
pub fn download(tab: BrowserTab) -> List<Text> {
  tab.click("Download")
  (tab.downloads().last() else never).text().replace("\u{feff}", "").lines().map(line => Text(line))
}

// Returns the tab that `person` did it in.
pub fn add_many(person: TestClient, campaign_id: Str, lines: Str) -> BrowserTab {
  tab = open_list(person, campaign_id)
  tab.click("Add many")
  tab.type("Names and amounts", lines)
  tab.click("Add them")
  tab
}

// ## One prospect

pub fn open_prospect(person: TestClient, campaign_id: Str, id: Str) -> BrowserTab {
  person.open_tab("/campaigns/{campaign_id}/prospects/{id}")
}

// What's hoped for, who is asking, and the answer.
pub fn facts(tab: BrowserTab) -> List<Text> { tab.texts(css(".facts strong")) }
