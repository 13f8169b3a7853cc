import test_tabs { css }
import server/scenarios { anonymous, checkpoint, wait }
import ./account
import ./main { play }
import ./people
import ./reset
import ./helpers/accounts { account_id, beekeeper, invited, mailed_code, signed_in }
import ./helpers/hold_calls { held_tags }
import ./helpers/move_calls { listed_moves }
import ./helpers/setups { forked_outbreak }

test "the beekeeper invites a partner, makes them crew, and disables them"
    with scenarios, test_tabs {
  play(() => {
    (office, since) = (beekeeper().open_tab("/people"), checkpoint())
    office.type("Their name", "ann")
    office.type("Their email", "ann@example.com")
    office.type("Their role", "beekeeper")
    office.click("Invite")
    anonymous().send(Server.reset.set_password(mailed_code("ann", since), "a-password"))

    ann = signed_in("ann")
    expect ann.send(Server.people.list()).size == 2
    office.click("Make ann@example.com crew")
    expect ann.send(Server.people.list()) fails e and e.kind is :forbidden
    office.click("Make ann@example.com beekeeper")
    office.click("Yes")
    expect ann.send(Server.account.me()).is_beekeeper
    office.click("Disable ann@example.com")
    expect ann.send(Server.people.list()) fails e and e.kind is :signed_out
  })
}

test "the crew can't invite anyone, give a role or disable an account" with scenarios {
  play(() => {
    (cal, cal_id) = invited("cal", :crew)
    for call in [
      Server.people.invite("cy", "cy@example.com", :crew),
      Server.people.set_role(cal_id, :beekeeper),
      Server.people.set_disabled(account_id(beekeeper(), "bea"), true),
    ] {
      expect cal.send(call) fails e and e.kind is :forbidden
    }
  })
}

test "a beekeeper can disable another, even the first, but not herself" with scenarios {
  play(() => {
    ((ann, ann_id), first) = (invited("ann", :beekeeper), beekeeper())
    ann.send(Server.people.set_disabled(account_id(ann, "bea"), true))
    expect first.send(Server.people.list()) fails e and e.kind is :signed_out
    expect ann.send(Server.people.set_disabled(ann_id, true)) fails e and e.kind is :forbidden
  })
}

test "someone who is disabled and then enabled keeps their moves, and has to sign in again"
    with scenarios, test_tabs {
  play(() => {
    (bea, cal) = forked_outbreak()
    office = bea.open_tab("/people")
    office.click("Disable cal@example.com")
    expect held_tags(cal) fails e and e.kind is :signed_out
    expect listed_moves(bea).map(row => row.move.by) == ["cal", "cal", "cal", "cal"]

    wait(1s)  // Otherwise the page would take the next press for half of a double one.
    office.click("Enable cal@example.com")
    expect held_tags(cal) fails e and e.kind is :signed_out
    expect held_tags(signed_in("cal")) == "H1 H2 H3 H4"
  })
}

test "deleting an invitation takes its person off the list, and ends their link"
    with scenarios, test_tabs {
  play(() => {
    (bea, since) = (forked_outbreak().0, checkpoint())
    bea.send(Server.people.invite("Ann", "ann@example.com", :crew))
    code = mailed_code("ann", since)
    office = bea.open_tab("/people")
    office.click("Delete ann@example.com")
    expect office.texts(css("main li > div")).sorted()
      == ["Beekeeper (bea@example.com) beekeeper", "cal (cal@example.com) crew"]

    tab = anonymous().open_tab("/reset#{code}")
    tab.type("Password", "a-password")
    tab.click("Set password")
    expect tab.is_visible("This link has been used or has expired.")
  })
}
