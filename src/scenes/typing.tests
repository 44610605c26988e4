// What someone has typed isn't lost to a slip of the hand.
import test_tabs { BrowserTab, css }
import server/scenarios { wait }
import /share/stage { Stage }
import /src/helpers/campaign { Cast, add_name, answer, seen_by }
import /src/helpers/screens { open_list, open_prospect }
import /src/main { play }

with scenarios

test "a list that's half typed outlives a press of Escape" with test_tabs {
  play(() => {
    Cast { ann, roof, .. } = Cast()
    tab = open_list(ann, roof)
    tab.click("Add many")
    tab.type("Names and amounts", "Vera $500\nWalt $700")
    tab.press("escape")
    expect tab.is_visible("Discard what you've entered?")
    tab.click("Keep editing")
    tab.click("Add them")
    expect tab.is_visible("Added 2 prospects.")
  })
}

test "a note that's half typed isn't left without asking, and one that's saved is" with test_tabs {
  play(() => {
    Cast { ann, roof, .. } = Cast()
    tab = open_prospect(ann, roof, add_name(ann, roof, "Vera", 500, will_ask: true))
    tab.type("New note", "Selling her firm")
    tab.reload()
    expect tab.browser_messages() == ["Leave site?"]

    tab.type("New note", "Selling her firm")
    tab.click("Pyramid")  // A test's tab says no when it's asked whether to follow a link.
    expect tab.value("New note") == "Selling her firm"

    tab.click("Add note")
    tab.click("Pyramid")
    expect tab.address() == "/campaigns/{roof}"
  })
}

// What's entered in a control. One that has no text is clicked.
type Entry = (Text, Text?)

// `button` opens it. `entries` has each of its controls, and `field` is one of them that takes
// text.
data Dialog { address: Text, button: Text, field: Text, entries: List<Entry> }

// New prospect is here twice, since it can open with an amount that nobody has entered.
fn every_dialog(campaign_id: Str, veras_id: Str) -> List<Dialog> {
  pyramid: Text = "/campaigns/{campaign_id}"
  vera: Text = "{pyramid}/prospects/{veras_id}"
  details: List<Entry> = [
    ("Name", "Abe"),
    ("Hoping for", "$7"),
    ("Follow up by (optional)", "2027-04-01"),
    ("How we know them (optional)", "Rotary"),
  ]

  new_details = details + [("I'll ask them myself", none)]
  [
    Dialog {
      address: "/",
      button: "Start a campaign",
      field: "Campaign name",
      entries: [("Campaign name", "Organ"), ("Goal", "$7"), ("Ends on (optional)", "2027-04-01")],
    },
    Dialog { address: pyramid, button: "Add a prospect", field: "Name", entries: new_details },
    Dialog {
      address: pyramid,
      button: "Add a prospect at $5,000",
      field: "Name",
      entries: new_details,
    },
    Dialog {
      address: "{pyramid}/prospects",
      button: "Add many",
      field: "Names and amounts",
      entries: [("Names and amounts", "Abe")],
    },
    Dialog {
      address: vera,
      button: "Edit",
      field: "How we know them (optional)",
      entries: details,
    },
    Dialog {
      address: vera,
      button: "Record answer from Vera",
      field: "Amount pledged",
      entries: [
        ("Amount pledged", "$7"),
        ("They declined", none),
        ("They're thinking it over", none),
        ("They haven't been asked yet", none),
      ],
    },
  ]
}

test "each dialog asks before it drops an entry, and just closes if there's none" with test_tabs {
  set_time_limit(2m)
  play(() => {
    Cast { chair, roof, .. } = Cast()
    for dialog in every_dialog(roof, add_name(chair, roof, "Vera", 500)) {
      Dialog { address, button, field, .. } = dialog
      tab = chair.open_tab(address)
      tab.click(button)
      tab.press("escape")
      expect tab.count(css("dialog")) == 0

      tab.click(button)
      tab.type(field, "700")
      tab.press("escape")
      tab.click("Keep editing")
      expect tab.value(field) == "700"
      tab.press("escape")
      tab.click("Discard")
      expect tab.count(css("dialog")) == 0
      tab.close()
    }
  })
}

type Slip = escape | click_outside

// Returns whether it was asked about, and if so goes back to the dialog. Otherwise that has closed.
fn asks_after(tab: BrowserTab, slip: Slip) -> Bool {
  if slip is :escape {
    tab.press("escape")
  } else {
    tab.point_at(css("dialog[open]"), -20.0, -20.0)
    tab.pointer_down()
    tab.pointer_up()
  }

  is_asked = tab.is_visible("Discard what you've entered?")
  if is_asked { tab.click("Keep editing") }
  expect tab.count(css("dialog")) == Int(is_asked)
  is_asked
}

test "the answer dialog asks before it drops a choice, or an amount that can't be read"
    with test_tabs {
  set_time_limit(2m)
  play(() => {
    (Cast { ann, roof, .. }, slip) = (Cast(), each(Slip.escape, Slip.click_outside))
    vera = add_name(ann, roof, "Vera", 500, will_ask: true)
    tab = open_prospect(ann, roof, vera)
    tab.click("Record answer from Vera")
    expect not asks_after(tab, slip)

    for choice in ["They declined", "They're thinking it over"] {
      tab.click("Record answer from Vera")
      tab.click(choice)
      expect asks_after(tab, slip) and tab.is_checked(choice)
      tab.click("Cancel")
      expect tab.count(css("dialog")) == 0
    }

    for amount in ["$25,000", "2500.50"] {
      tab.click("Record answer from Vera")
      tab.type("Amount pledged", amount)
      expect asks_after(tab, slip) and tab.value("Amount pledged") == amount
      tab.click("Cancel")
      expect tab.count(css("dialog")) == 0
    }

    answer(ann, vera, :pledged(5_000))
    tab.reload()
    tab.click("Correct answer from Vera")
    expect not asks_after(tab, slip)
    tab.click("Correct answer from Vera")
    tab.click("They declined")
    expect asks_after(tab, slip)
  })
}

test "each control of each dialog counts as an entry by itself" with test_tabs {
  set_time_limit(5m)
  play(() => {
    Cast { chair, roof, .. } = Cast()
    var dropped = List<Text>()
    for dialog in every_dialog(roof, add_name(chair, roof, "Vera", 500)) {
      Dialog { address, button, entries, .. } = dialog
      tab = chair.open_tab(address)
      for (control, text) in entries {
        tab.click(button)

        // So a control that's added to a dialog has to be listed in `every_dialog`.
        expect tab.count(css("dialog :is(input:not(:checked), textarea, select)")) == entries.size
        if text is some(typed) { tab.type(control, typed) } else { tab.click(control) }
        if asks_after(tab, :escape) { tab.click("Cancel") } else { dropped.push(control) }
      }

      tab.close()
    }

    expect dropped == []
  })
}

table Typed | text: Str {
  nothing   | ""
  pledge    | "5000"
  other     | "700"
  too_small | "0"
  with_sign | "$5,000"
  cents     | "2500.50"
}

table Said | stage: Stage    | choice: Str {
  pledged  | :pledged(5_000) | "They pledged"
  declined | :declined       | "They declined"
  asked    | :asked          | "They're thinking it over"
  to_ask   | :to_ask         | "They haven't been asked yet"
}

type Step = choose(Said) | enter(Typed) | chair_records(Said)
type Steps = List<Step> where it.size <= 5

test "the answer dialog asks just when it differs from how it opened" (saved: Said, steps: Steps)
    with test_tabs {
  set_time_limit(5m)
  play(() => {
    Cast { chair, ann, roof, .. } = Cast()
    vera = add_name(ann, roof, "Vera", 500, will_ask: true)
    answer(ann, vera, saved.stage)
    tab = open_prospect(ann, roof, vera)
    tab.click("{if saved is :pledged | :declined { "Correct" } else { "Record" }} answer from Vera")

    opened: (Said, Typed) = match saved {
      :pledged => (:pledged, :pledge)
      :declined => (:declined, :nothing)
      :asked | :to_ask => (:pledged, :nothing)
    }

    var entered = copy opened
    for step in steps {
      match step {
        :choose(said) => {
          tab.click(said.choice)
          entered.0 = said
        }
        :enter(typed) => if entered.0 is :pledged {
          tab.type("Amount pledged", typed.text)
          entered.1 = typed
        }
        :chair_records(said) => {
          answer(chair, vera, said.stage)
          wait(5s)
        }
      }

      if entered != opened { expect asks_after(tab, :escape) }
      expect tab.is_checked(entered.0.choice)
      if entered.0 is :pledged { expect tab.value("Amount pledged") == entered.1.text }
    }

    expect asks_after(tab, :escape) == (entered != opened)
  })
}

test "an amount that's refused stays an entry, and one that's saved or discarded doesn't"
    with test_tabs {
  play(() => {
    Cast { chair, ann, roof, .. } = Cast()
    vera = add_name(ann, roof, "Vera", 500, will_ask: true)
    tab = open_prospect(ann, roof, vera)
    tab.click("Record answer from Vera")
    tab.type("Amount pledged", "$25,000")
    tab.click("Save")
    expect tab.is_visible("Enter a whole number.") and asks_after(tab, :escape)

    // Only a pledge needs the amount.
    tab.click("They're thinking it over")
    tab.click("Save")
    expect seen_by(ann, vera).value.stage is :asked

    tab.click("Record answer from Vera")
    expect tab.value("Amount pledged") == ""
    tab.type("Amount pledged", "5000")
    answer(chair, vera, :pledged(5_000))
    wait(5s)
    tab.click("Save")
    expect tab.has_text(css("body"), "has changed since") and asks_after(tab, :escape)
    tab.click("Save")

    tab.click("Correct answer from Vera")
    tab.type("Amount pledged", "700")
    tab.press("escape")
    tab.click("Discard")
    tab.reload()
    tab.click("Correct answer from Vera")
    expect tab.value("Amount pledged") == "5000" and not tab.has_text(css("body"), "700")
    tab.type("Amount pledged", "5,000")
    expect not asks_after(tab, :escape)
  })
}
