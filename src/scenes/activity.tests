// When each prospect last had any activity. A scene starts just after 09:00 UTC on March 1, 2027.
import calls { Edit }
import test_tabs { BrowserTab, css, open_blank_tab }
import time
import server/scenarios { TestClient, becomes_true, kill, move_clock, start }
import /src/activity
import /src/asking
import /src/campaigns { Plan }
import /src/helpers/accounts { sign_in_by_form }
import /src/helpers/campaign { Cast, add_name, answer, seen_by, start_roof }
import /src/helpers/screens { column, download, names_listed, open_list, open_prospect }
import /src/main { play }
import /src/notes
import /src/prospects { Details }

with scenarios

fn dates_sent_to(reader: TestClient, campaign_id: Str) -> List<Text> {
  reader.send(Server.activity.list(campaign_id))
    .map(it => it.last_activity.map(at => "{time.date(at)}") else "none")
}

test "a note counts for whoever may read it now, and for nobody else" {
  play(() => {
    Cast { chair, ann, bo, roof } = Cast()
    vera = add_name(ann, roof, "Vera", 50_000, will_ask: true)
    move_clock(24h)
    ann.send(Server.notes.add(vera, "Called her"))
    expect [chair, ann, bo].flat_map(it => dates_sent_to(it, roof))
      == ["2027-03-02", "2027-03-02", "2027-03-01"]

    move_clock(24h)
    ann.send(Server.asking.hand_back(seen_by(ann, vera)))
    move_clock(24h)
    chair.send(Server.notes.add(vera, "Needs an asker"))
    expect [chair, ann, bo].flat_map(it => dates_sent_to(it, roof))
      == ["2027-03-04", "2027-03-03", "2027-03-03"]
  })
}

test "a clock that ran fast doesn't hide what has happened since it was put right" {
  play(() => {
    Cast { ann, roof, .. } = Cast()
    vera = add_name(ann, roof, "Vera", 50_000, will_ask: true)
    move_clock(120h)
    ann.send(Server.notes.add(vera, "Called her"))
    answer(ann, vera, :asked)
    move_clock(-96h)
    if each(true, false) { start([]) }
    if each(true, false) {
      answer(ann, vera, :declined)
    } else {
      ann.send(Server.notes.add(vera, "Called again"))
    }

    expect dates_sent_to(ann, roof) == ["2027-03-02"]
  })
}

// ## On the page

// Sets the server's clock to a day of 2027, such as "03-09", and an hour in UTC.
fn go_to(day: Str, hour: Int = 12) {
  move_clock((time.parse("2027-{day}T{hour.zero_pad(2)}:00:00Z") else never) - Clock.now())
}

fn dates(tab: BrowserTab) -> Text { column(tab, 7) }

fn come_to_show(tabs: [BrowserTab], expected: Str) -> Bool {
  becomes_true(15s, () => tabs.all(tab => dates(tab) == expected))
}

fn downloaded_dates(tab: BrowserTab) -> List<Text> {
  download(tab)[1..].map(line => Text(line.cut_last(',').1 else ""))
}

test "an open list follows each line of history" with test_tabs {
  play(() => {
    Cast { ann, bo, roof, .. } = Cast()
    go_to("03-01")
    vera = add_name(ann, roof, "Vera", 50_000)
    tab = open_list(bo, roof)
    expect tab.texts(css("thead th")).last() == "Last activity" and dates(tab) == "Mar 1, 2027"
    go_to("03-02")
    ann.send(Server.asking.take_on(seen_by(ann, vera)))
    expect come_to_show([tab], "Mar 2, 2027")
    go_to("03-04")
    answer(ann, vera, :asked)
    expect come_to_show([tab], "Mar 4, 2027")
  })
}

test "notes move the date for the asker and a chair, and deleting them puts it back"
    with test_tabs {
  play(() => {
    Cast { chair, ann, bo, roof } = Cast()
    go_to("03-01")
    walt = add_name(ann, roof, "Walt", 10_000, will_ask: true)
    (keepers, outsider) = ([open_list(ann, roof), open_list(chair, roof)], open_list(bo, roof))
    for day in ["03-05", "03-09"] {
      go_to(day)
      ann.send(Server.notes.add(walt, "Called him"))
    }

    expect come_to_show(keepers, "Mar 9, 2027")
    expect dates(outsider) == "Mar 1, 2027" and downloaded_dates(outsider) == ["2027-03-01"]
    for i, note in ann.send(Server.notes.list(walt)) else never {
      ann.send(Server.notes.delete(walt, note.id))
      expect come_to_show(keepers, ["Mar 5, 2027", "Mar 1, 2027"][i])
    }

    go_to("03-12")
    was = Details { name: "Walt", hoped: 10_000 }
    _ = chair.send(Server.prospects.update(walt, Edit.of(was, Details { ..was, hoped: 20_000 })))
    expect come_to_show(keepers + [copy outsider], "Mar 12, 2027")
    expect not outsider.received_text().contains("2027-03-05")
      and not outsider.received_text().contains("2027-03-09")
      and keepers[0].received_text().contains("2027-03-09")
  })
}

// Returns the ids of Cy, Abe and Bea.
fn add_three(chair: TestClient, campaign_id: Str) -> List<Text> {
  [("Cy", "03-03", 9), ("Abe", "03-03", 15), ("Bea", "03-06", 12)].map(((name, day, hour)) => {
    go_to(day, hour: hour)
    add_name(chair, campaign_id, name, 10_000)
  })
}

test "the column sorts either way by the exact time, and is downloaded in that order"
    with test_tabs {
  play(() => {
    Cast { chair, bo, roof, .. } = Cast()
    cy = copy add_three(chair, roof)[0]
    tab = open_list(chair, roof)
    expect names_listed(tab) == ["Abe", "Bea", "Cy"]
    tab.click("Last activity")
    expect names_listed(tab) == ["Cy", "Abe", "Bea"]
    tab.click("Last activity")
    expect names_listed(tab) == ["Bea", "Abe", "Cy"]

    go_to("03-07")
    chair.send(Server.notes.add(cy, "Called him"))
    oldest_first: Text = "/campaigns/{roof}/prospects?sort=last_activity"
    tab.visit(oldest_first)
    expect names_listed(tab) == ["Abe", "Bea", "Cy"]
    expect download(tab) == [
      "Name,Hoped for,How we know them,Status,Pledge,Level,Asker,Last activity",
      "Abe,10000,,To ask,,10000,Nobody,2027-03-03",
      "Bea,10000,,To ask,,10000,Nobody,2027-03-06",
      "Cy,10000,,To ask,,10000,Nobody,2027-03-07",
    ]

    expect names_listed(bo.open_tab(oldest_first)) == ["Cy", "Abe", "Bea"]
  })
}

test "a search doesn't look at the dates" with test_tabs {
  play(() => {
    Cast { chair, roof, .. } = Cast()
    for name in ["Vera", "Mar 2027-03-01"] { _ = add_name(chair, roof, name, 10_000) }
    tab = chair.open_tab("/campaigns/{roof}/prospects?search={each("Mar", "2027", "03-01")}")
    expect names_listed(tab) == ["Mar 2027-03-01"]
  })
}

test "looking, saving unchanged, planning and closing aren't activity, and a later note is"
    with test_tabs {
  play(() => {
    Cast { chair, roof, .. } = Cast()
    organ = start_roof(chair)
    _ = add_name(chair, organ, "Abe", 10_000)
    abe = copy add_three(chair, roof)[1]
    go_to("03-10")
    tab = open_prospect(chair, roof, abe)
    tab.click("Edit")
    tab.click("Save")
    plan = chair.send(Server.campaigns.plan(roof))
    _ = chair.send(Server.campaigns.replan(roof, Edit.of(plan, Plan { ..plan, goal: 7 })))
    for is_closed in [true, false, true] {
      chair.send(Server.campaigns.set_closed(roof, is_closed))
    }

    tab.click("Prospects")
    expect dates(tab) == "Mar 3, 2027 | Mar 6, 2027 | Mar 3, 2027"
    go_to("03-11")
    chair.send(Server.notes.add(abe, "Send thanks"))
    expect come_to_show([tab], "Mar 11, 2027 | Mar 6, 2027 | Mar 3, 2027")
    expect dates(open_list(chair, organ)) == "Mar 1, 2027"
  })
}

test "the list and its download go by the reader's own calendar" with test_tabs {
  play(() => {
    Cast { ann, roof, .. } = Cast()
    go_to("03-09", hour: 2)
    _ = add_name(ann, roof, "Xena", 5_000)
    (zone, day) = each(("America/Chicago", 8), ("Europe/London", 9))
    tab = open_blank_tab()
    tab.set_time_zone(zone)
    tab.visit("/campaigns/{roof}/prospects")
    sign_in_by_form(tab, "bo", "a-password")
    expect dates(tab) == "Mar {day}, 2027" and downloaded_dates(tab) == ["2027-03-0{day}"]
  })
}

test "the date is found from what was saved, after a restart and at a phone's width"
    with test_tabs {
  play(() => {
    Cast { bo, roof, .. } = Cast()
    go_to("02-01")
    yuri = add_name(bo, roof, "Yuri", 50_000, will_ask: true)
    go_to("02-20")
    answer(bo, yuri, :declined)
    go_to("03-02")
    kill()
    start([])
    tab = open_list(bo, roof)
    tab.resize(390, 800)
    expect dates(tab) == "Feb 20, 2027"
    expect tab.attribute(css("tbody tr > :nth-child(7)"), "data-label") == "Last activity"
  })
}
