import tasks
import test_tabs { open_tab }
import server/scenarios { checkpoint, kill, start, wait }
import ./account
import ./helpers/players { solution }
import ./helpers/setters { published }
import ./helpers/users {
  code_to_join, id_of, invited, joined, joined_as, mailed_code, post_join, signed_in,
}
import ./main { play }
import ./people
import ./puzzles
import ./shots

const taken = "That name is taken. Choose another."

test "names are the same if only their spaces and the case of A to Z differ" {
  same = each("ann lee", " ANN  LEE ", "AnnLee", "A n\tnLee\n", "Ann\u{a0}Lee", "Ann\u{3000}Lee")
  expect key_of(same) == key_of("Ann Lee")
}

test "other names differ, even if they look alike" {
  expect key_of(each("Ann Leigh", "Ann-Lee", "Ann Le", "\u{410}nn Lee")) != key_of("Ann Lee")
  expect key_of("Émile") != key_of("émile")
}

fn invite_as(login: Str, name: UserName) {
  signed_in("admin").send(Server.people.invite(name, "{login}@example.com", :member))
}

fn everyone() -> List<Text> {
  signed_in("admin").send(Server.people.list()).map(it => it.name).sorted()
}

test "someone whose name is taken is told, and finishes joining with another"
    with scenarios, test_tabs {
  play(() => {
    _ = joined_as("ann", "Ann Lee")
    (tab, since) = (open_tab("/"), checkpoint())
    tab.click("Create an account")
    tab.type("Email", "leigh@example.com")
    tab.type("Name", "ann lee")
    tab.type("Password", "a-password")
    tab.click("Join")
    tab.type("Code", mailed_code("leigh", since))
    for name in ["ann lee", " ANN  LEE ", "AnnLee", "admin"] {
      tab.type("Name", name)
      tab.click("Join")
      expect tab.is_visible(taken) and everyone() == ["Admin", "Ann Lee"]
    }

    tab.type("Name", "Ann Leigh")
    tab.click("Join")
    expect tab.is_visible("Sign out") and everyone() == ["Admin", "Ann Lee", "Ann Leigh"]
  })
}

test "of those who ask for a name at the same moment, one gets it" with scenarios {
  play(() => {
    joiners = ["cy", "cyrus"].map(login => (Text(login), code_to_join(login, "Cy")))
    admin = signed_in("admin")
    callers = each(2, 3)  // The third is an invitation.
    simulate(only: [], () => {
      replies = tasks.map_index(callers, i => match joiners.get(i) {
        some((login, code)) => post_join(login, "Cy", code)
        none => admin.post_call(Server.people.invite("Cy", "cyril@example.com", :member))
      })

      expect replies.count(reply => reply.contains(taken)) == callers - 1
      expect everyone() == ["Admin", "Cy"]
    })
  })
}

test "an invitation holds its name until it's withdrawn, and can be sent again"
    with scenarios, test_tabs {
  play(() => {
    tab = invited("flo", :staff).0.open_tab("/people")
    for (name, login, is_refused) in [
      ("Di", "di", false), ("Di", "di", false), ("di", "dee", true),
    ] {
      since = checkpoint()
      tab.type("Their name", name)
      tab.type("Their email", "{login}@example.com")
      tab.click("Invite")
      wait(20s)
      expect tab.is_visible(taken) == is_refused
      expect since.outgoing_calls("MAIL").is_empty() == is_refused
    }

    expect joined_as("diana", "DI") fails e and e.message == taken
    tab.click("Delete di@example.com")
    tab.click("Invite")
    expect tab.is_visible("di (dee@example.com)") and everyone() == ["Admin", "di", "flo"]
  })
}

test "inviting someone again under another name frees the first, and can't take anyone's"
    with scenarios {
  play(() => {
    _ = joined("ann")
    invite_as("di", "Di")
    expect invite_as("di", "Ann") fails e and e.message == taken
    invite_as("di", "Diana")
    invite_as("dee", "Di")
    expect everyone() == ["Admin", "Di", "Diana", "ann"]
  })
}

test "a disabled account keeps its name, however long or odd, across a restart" with scenarios {
  play(() => {
    name: UserName = each(Text("Ann"), "\u{1f4a1}".repeat(100), "a\u{0}b")
    _ = joined_as("ann", name)
    admin = signed_in("admin")
    admin.send(Server.people.set_disabled(id_of(admin, "ann"), true))
    kill()
    start([])
    expect joined_as("bo", name) fails e and e.message == taken
    expect invite_as("cy", name) fails e and e.message == taken
  })
}

test "only the server's settings add an Admin, even where there's none yet" with scenarios {
  play(() => {
    inviting = Server.people.invite("Admin", "bo@example.com", each(:member, :admin))
    expect signed_in("admin").send(inviting) fails e and e.message == taken
    kill()
    start(["ADMIN_EMAIL=second@example.com"])
    expect signed_in("second").send(Server.account.my_name()) == "Admin"
    expect everyone() == ["Admin", "Admin"]
  })

  var db = State {}
  expect give(edit db, "ann", " ad MIN") fails e and "{e}".contains(taken)
}

// Two admins stand in for members who were given one name before that was refused.
test "saved accounts that share a name can both sign in, publish and fire" with scenarios {
  play(() => {
    for login in ["second", "admin"] {
      kill()
      start(["ADMIN_EMAIL={login}@example.com"])
    }

    both = [signed_in("admin"), signed_in("second")]
    for i, setter in both {
      (id, player) = (published(setter), copy both[1 - i])
      player.send(Server.shots.fire(id, solution()))
      posting = player.send(Server.puzzles.one(id))
      expect posting.setter == "Admin" and posting.standing is :solved(1)
    }
  })
}

test "an invitee who already shares a name can be invited again under it" {
  var db = State {}
  for id in ["member", "invitee"] { db.names.put(id, "Ann") }
  give(edit db, "invitee", "Ann")
  expect give(edit db, "newcomer", "Ann") fails e and "{e}".contains(taken)
}
