import test_tabs { css }
import server/scenarios { anonymous }
import server/two_worlds
import ./helpers/accounts { id_of }
import ./helpers/campaign { Cast, add_name, answer, remove, seen_by }
import ./helpers/screens { open_prospect }
import ./main { play }
import ./asking
import ./campaigns

with scenarios

test "an asker keeps notes that a chair can read, and the rest of the board can't" with test_tabs {
  play(() => {
    Cast { chair, ann, bo, roof } = Cast()
    vera = add_name(ann, roof, "Vera", 50_000, will_ask: true)
    bo.send(Server.notes.add(add_name(bo, roof, "Walt", 500, will_ask: true), "About Walt"))
    address = "/campaigns/{roof}/prospects/{vera}"
    tab = ann.open_tab(address)
    for text in ["Selling her firm", "Call after six"] {
      tab.type("New note", text)
      tab.click("Add note")
    }

    expect chair.open_tab(address).texts(css(".notes p")) == ["Call after six", "Selling her firm"]
    outsider = bo.open_tab(address)
    expect not outsider.is_visible("Add note") and not outsider.received_text().contains("Selling")

    tab.click(test_tabs.in_row("Call after six", "Delete note"))
    tab.click("Delete")
    expect tab.texts(css(".notes p")) == ["Selling her firm"]
  })
}

test "notes pass to the next asker, who can't delete them" {
  play(() => {
    Cast { chair, ann, bo, roof } = Cast()
    vera = add_name(ann, roof, "Vera", 50_000, will_ask: true)
    ann.send(Server.notes.add(vera, "Selling her firm"))
    chair.send(Server.asking.assign(seen_by(chair, vera), id_of(bo)))

    note = copy (bo.send(Server.notes.list(vera)) else never)[0]
    expect note.text == "Selling her firm" and note.author == "Ann" and not note.may_delete
    expect bo.send(Server.notes.delete(vera, note.id)) fails e and e.kind is :forbidden

    expect ann.send(Server.notes.list(vera)) is none
    expect ann.send(Server.notes.add(vera, "More")) fails e and e.kind is :forbidden
    expect ann.send(Server.notes.delete(vera, note.id)) fails e and e.kind is :forbidden

    // The rules would refuse this if it left the note behind.
    remove(chair, vera)
  })
}

test "the notes say that anyone could read them, just while their prospect is free" with test_tabs {
  play(() => {
    Cast { chair, ann, roof, .. } = Cast()
    vera = add_name(ann, roof, "Vera", 50_000)
    tab = open_prospect(chair, roof, vera)
    warning = "Anyone on the board who takes them on can read these."
    expect tab.is_visible(warning)
    tab.click("I'll ask Vera")
    expect not tab.is_visible(warning)
    tab.click("Hand back")
    expect tab.is_visible(warning)

    // She still has no asker, but nobody can take her on.
    answer(chair, vera, :declined)
    tab.reload()
    expect tab.is_visible("Add note") and not tab.is_visible(warning)
  })
}

test "notes are still kept in a closed campaign, and a chair can delete anyone's" {
  play(() => {
    Cast { chair, ann, roof, .. } = Cast()
    vera = add_name(ann, roof, "Vera", 50_000, will_ask: true)
    chair.send(Server.campaigns.set_closed(roof, true))
    for text in ["Send thanks", "Unwell"] { ann.send(Server.notes.add(vera, text)) }

    newest = copy (chair.send(Server.notes.list(vera)) else never)[0]
    expect newest.may_delete
    chair.send(Server.notes.delete(vera, newest.id))
    expect (ann.send(Server.notes.list(vera)) else never).map(it => it.text) == ["Send thanks"]
  })
}

test "nothing that Bo reads or does tells him what Ann's note says" {
  set_time_limit(5m)
  two_worlds.run(play, worlds => {
    Cast { ann, bo, roof, .. } = Cast()
    vera = add_name(ann, roof, "Vera", 50_000, will_ask: true)
    _ = worlds.secretly_either(
      owner: ann,
      outsiders: [bo, anonymous()],
      () => ann.post_call(Server.notes.add(vera, "Selling her firm")),
      () => ann.post_call(Server.notes.add(vera, "Unwell")),
    )
  })
}

test "Bo can't tell that there's a note, though he added its subject, and once asked her" {
  set_time_limit(5m)
  two_worlds.run(play, worlds => {
    Cast { chair, ann, bo, roof } = Cast()
    ids = ["Una", "Vera", "Walt"].map(name => add_name(bo, roof, name, 50_000, will_ask: true))
    for id in ids { bo.send(Server.notes.add(id, "An old friend")) }
    chair.send(Server.asking.assign(seen_by(chair, ids[1]), id_of(ann)))
    _ = worlds.secretly(
      owner: ann,
      outsiders: [bo, anonymous()],
      () => ann.post_call(Server.notes.add(ids[1], "Selling her firm")),
    )
  })
}
