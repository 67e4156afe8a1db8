import test_tabs { css }
import server/scenarios { checkpoint, set_peer, wait }
import ./city { deadline, school_to_library, usual_start }
import ./handovers
import ./home { prompts }
import ./main { play }
import ./notices { mail_to }
import ./seats { seat }
import ./stages
import ./partners

with scenarios

test "a receiver says that the rest never arrived, and can still confirm it" with test_tabs {
  play(() => {
    town = usual_start()
    (ann, bo) = (town.library.person, town.school.person)
    bo.send(Server.handovers.set_sent(town.handover(school_to_library), true))
    town.confirm(ann, school_to_library, 15)
    expect prompts(bo) == ["Handing over"]
    wait(20s)
    (since, tab) = (checkpoint(), ann.open_tab(town.address()))
    tab.click("The rest never arrived: Receive 18 regular copies from Hill School")
    expect tab.is_visible("Say that 3 regular copies never arrived?")
    tab.click("They never arrived")
    ann.send(Server.handovers.report_never_arrived(town.handover(school_to_library)))
    expect tab.texts(css(".handover .status")) == ["3 of 18 never arrived", "Not sent yet"]
    expect mail_to("bo", since).lines()[..3] == [
      "In the campaign for Kindred, we've been told that 3 regular copies from Hill School never arrived at Central Library.",
      "",
      "Please bring them, or report being short. They can still be confirmed until the next round.",
    ]
    expect since.outgoing_calls("MAIL bo@example.com").size == 1 and mail_to("cy", since) == ""
    expect town.deeds()[0]
      == "said that 3 regular copies from Hill School never arrived at Central Library"
    expect prompts(bo) == ["Handing over", "1 handover is waiting for you"]

    town.confirm(ann, school_to_library, 3)
    expect bo.open_tab(town.address()).texts(css(".handover .status")) == ["Received"]
    expect ann.send(Server.handovers.report_never_arrived(town.handover(school_to_library))) fails e
      and e.message == "Those copies have already been received."
  })
}

test "only someone who may confirm a handover says that it never arrived" {
  play(() => {
    town = usual_start()
    (bo, saying) =
      (town.school.person, Server.handovers.report_never_arrived(town.handover(school_to_library)))
    for outsider in [copy bo, copy town.cora, copy town.shop.person] {
      expect outsider.send(saying) fails e and e.kind is :forbidden
    }

    bo_id = copy town.cora.send(Server.partners.one(town.school.id)).people[0].id
    bo.send(Server.seats.remove(town.school.id, bo_id))
    seat(town.cora, bo, town.library.id)
    expect bo.send(saying) fails e and e.kind is :forbidden
  })
}

test "reopening the count forgets that copies never arrived, and drops the mail about it" {
  play(() => {
    town = usual_start()
    wait(20s)
    since = checkpoint()
    set_peer("smtp", :down)
    town.library.person.send(
      Server.handovers.report_never_arrived(town.handover(school_to_library))
    )
    town.cora.send(Server.stages.reopen_count(town.seen(), deadline))
    town.cora.send(town.closing())
    set_peer("smtp", :ok)
    wait(15m)
    expect not town.cora.send(Server.handovers.list(town.campaign_id)).items.any(it => it.is_short)
    expect not since.outgoing_calls("MAIL bo@example.com").any(it => it.body.contains("never"))
  })
}
