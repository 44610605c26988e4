// What someone has typed isn't lost to a slip of the hand.
import test_tabs { css }
import server/scenarios
import /src/main { play }
import /src/prospects { Cast, add_name }
import ./answering { open_prospect }

with scenarios

test "a list that's half typed outlives a press of Escape" with test_tabs {
  play(() => {
    Cast { ann, roof, .. } = Cast()
    tab = ann.open_tab("/campaigns/{roof}/prospects")
    tab.click("Add many")
    tab.type("Names and amounts", "Vera $500\nWalt $700")
    tab.press("escape")
    expect tab.is_visible("Discard what you've entered?")
    tab.click("Keep editing")
    tab.click("Add them")
    expect tab.is_visible("Added 2 prospects.")
  })
}

test "a note that's half typed isn't left without asking, and one that's saved is" with test_tabs {
  play(() => {
    Cast { ann, roof, .. } = Cast()
    tab = open_prospect(ann, roof, add_name(ann, roof, "Vera", 500, will_ask: true))
    tab.type("New note", "Selling her firm")
    tab.reload()
    expect tab.browser_messages() == ["Leave site?"]

    tab.type("New note", "Selling her firm")
    tab.click("Pyramid")  // A test's tab says no when it's asked whether to follow a link.
    expect tab.value("New note") == "Selling her firm"

    tab.click("Add note")
    tab.click("Pyramid")
    expect tab.address() == "/campaigns/{roof}"
  })
}

test "each dialog asks before it drops an entry, and just closes if there's none" with test_tabs {
  play(() => {
    Cast { chair, roof, .. } = Cast()
    vera = add_name(chair, roof, "Vera", 500)
    dialogs: List<(Text, Text, Text)> = [
      ("/", "Start a campaign", "Campaign name"),
      ("/campaigns/{roof}", "Add a prospect at $5,000", "Name"),
      ("/campaigns/{roof}/prospects", "Add many", "Names and amounts"),
      ("/campaigns/{roof}/prospects/{vera}", "Edit", "How we know them (optional)"),
      ("/campaigns/{roof}/prospects/{vera}", "Record answer from Vera", "Amount pledged"),
    ]

    for (address, button, field) in dialogs {
      tab = chair.open_tab(address)
      tab.click(button)
      tab.press("escape")
      expect tab.count(css("dialog")) == 0

      tab.click(button)
      tab.type(field, "700")
      tab.press("escape")
      tab.click("Keep editing")
      expect tab.value(field) == "700"
      tab.press("escape")
      tab.click("Discard")
      expect tab.count(css("dialog")) == 0
      tab.close()
    }
  })
}
