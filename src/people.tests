import calls { Edit }
import tasks
import test_tabs { open_tab }
import server/scenarios { TestClient, anonymous, checkpoint, kill, start }
import ./main { play }
import ./people
import ./reset
import ./scenes { accountant, id_of, invited, mailed_code, manager, second_accountant, signed_in }

test "an accountant invites another, demotes them, and disables them" with scenarios, test_tabs {
  play(() => {
    (office, since) = (accountant().open_tab("/"), checkpoint())
    office.click("Account menu")
    office.click("People")
    office.type("Their name", "ann")
    office.type("Their email", "ann@example.com")
    office.type("Their role", "accountant")
    office.click("Invite")
    anonymous().send(Server.reset.set_password(mailed_code("ann", since), "a-password"))

    ann = signed_in("ann")
    expect ann.send(Server.people.list()).size == 2
    office.click("Make ann@example.com manager")
    expect ann.send(Server.people.list()) fails e and e.kind is :forbidden
    office.click("Disable ann@example.com")
    expect ann.send(Server.people.list()) fails e and e.kind is :signed_out
  })
}

test "a location manager can't invite anyone, give a role or disable an account" with scenarios {
  play(() => {
    ((leo, leo_id), (_, mia_id)) = (invited("leo", :manager), invited("mia", :manager))
    expect leo.send(Server.people.invite("cy", "cy@example.com", :manager)) fails e
      and e.kind is :forbidden
    expect leo.send(Server.people.set_role(leo_id, :accountant)) fails e and e.kind is :forbidden
    expect leo.send(Server.people.set_disabled(mia_id, true)) fails e and e.kind is :forbidden
  })
}

test "an accountant can disable another, even the first, but not themselves" with scenarios {
  play(() => {
    ((ann, ann_id), first) = (invited("ann", :accountant), accountant())
    ann.send(Server.people.set_disabled(id_of(ann, "ana"), true))
    expect first.send(Server.people.list()) fails e and e.kind is :signed_out
    expect ann.send(Server.people.set_disabled(ann_id, true)) fails e and e.kind is :forbidden
  })
}

test "a disabled accountant's invitations work until they're deleted, and they can be enabled"
    with scenarios, test_tabs {
  play(() => {
    (ana, bea, since) = (accountant(), second_accountant(), checkpoint())
    bea.send(Server.people.invite("Cy", "cy@example.com", :accountant))
    bea.send(Server.people.invite("Di", "di@example.com", :accountant))
    (cys_code, dis_code) = (mailed_code("cy", since), mailed_code("di", since))
    office = ana.open_tab("/people")
    office.click("Disable bea@example.com")
    office.click("Delete cy@example.com")

    expect anonymous().send(Server.reset.set_password(cys_code, "a-password")) fails _
    ana.send(Server.people.invite("Cy", "cyrus@example.com", :manager))
    anonymous().send(Server.reset.set_password(dis_code, "a-password"))
    expect signed_in("di").send(Server.account.me()).is_accountant

    expect anonymous().send(Server.account.sign_in("bea@example.com", "a-password")) fails _
    office.click("Enable bea@example.com")
    expect signed_in("bea").send(Server.account.me()).name == "bea"
  })
}

test "of two accountants who remove each other at once, one is left" with scenarios {
  play(() => {
    both = [accountant(), invited("ann", :accountant).0]
    others = [id_of(both[0], "ann"), id_of(both[0], "ana")]
    racing = others.map(
      id => each(Server.people.set_disabled(id, true), Server.people.set_role(id, :manager))
    )
    _ = simulate(only: [], () => tasks.map_index(2, i => both[i].post_call(racing[i])))
    expect both.count(client => client.post_call(Server.people.list()).status() == 200) == 1
  })
}

test "nobody can go by someone else's name" with scenarios {
  play(() => {
    (ana, leo) = (accountant(), manager("leo"))
    name: Name = each("Accountant", "accountant\u{200b} ")
    expect leo.send(Server.account.rename(Edit.of("leo", name))) fails e
      and e.message.contains("goes by that name")
    expect ana.send(Server.people.invite(name, "mia@example.com", :manager)) fails e
      and e.message.contains("goes by that name")

    // Their own name isn't someone else's.
    expect leo.send(Server.account.rename(Edit.of("leo", "Leo"))) == "Leo"
    for _ in 0..2 {
      ana.send(Server.people.invite("Mia", "mia@example.com", :manager))
    }
  })
}

test "each new ADMIN_EMAIL adds an accountant with a name of their own" with scenarios {
  play(() => {
    for name in ["bea", "cy"] {
      kill()
      start(["ADMIN_EMAIL={name}@example.com"])
    }

    expect signed_in("cy").send(Server.people.list()).map(it => it.name)
      == ["Accountant", "Accountant 2", "Accountant 3"]
  })
}
