// Scenes about the parts that a player has placed and not fired.
import test_tabs { BrowserTab, css, open_tab }
import server/scenarios { anonymous, checkpoint, wait }
import ./account { joined, mailed_code, sign_in_by_form, signed_in }
import ./copy_pages { parts_on }
import ./main { play }
import ./puzzles { published }
import ./reset
import ./shots
import ./workshop { place }

with scenarios, test_tabs

const two_mirrors: List<Text> = ["A4: rising mirror", "B4: rising mirror"]

// Bo signs in at a browser, and places two mirrors on Ann's puzzle. Returns its id and his tab.
fn bo_begins() -> (Text, BrowserTab) {
  (id, _) = (published(joined("ann"), open_for: :day), joined("bo"))
  tab = open_tab("/puzzles/{id}")
  sign_in_by_form(tab, "bo", "a-password")
  place(tab, "Mirror", "A4 B4")
  (id, tab)
}

// Follows a mailed link in this tab, as far as the form for signing in. The password stays the
// same.
fn reset_password(tab: BrowserTab, name: Str) {
  since = checkpoint()
  anonymous().send(Server.reset.send_link("{name}@example.com"))
  tab.visit("/reset#{mailed_code(name, since)}")
  tab.type("Password", "a-password")
  for target in ["Set password", "Sign in with it"] { tab.click(target) }
}

test "the tabs of one browser show the same unfired parts" {
  play(() => {
    (id, first) = bo_begins()
    second = open_tab("/puzzles/{id}")
    place(second, "Mirror", "C4 D4 E4")
    second.close()
    other_four: List<Text> = [
      "B4: rising mirror", "C4: rising mirror", "D4: rising mirror", "E4: rising mirror",
    ]
    expect parts_on(first) == ["A4: rising mirror"] + other_four

    place(first, "Mirror", "A4")
    first.reload()
    expect parts_on(first) == ["A4: falling mirror"] + other_four
    expect signed_in("bo").send(Server.shots.mine(id)).is_empty()
  })
}

test "unfired parts outlast a password reset, unless someone else then signs in" {
  play(() => {
    ((id, tab), _) = (bo_begins(), joined("cy"))
    (resets, signs_in) = each(("bo", "bo"), ("cy", "cy"), ("cy", "bo"))
    reset_password(tab, resets)
    sign_in_by_form(tab, signs_in, "a-password")
    expect tab.address() == "/" and tab.has_text(css(".account-link"), signs_in)
    tab.click("Detour")
    expect parts_on(tab) == if signs_in == "bo" { two_mirrors } else { [] }
    expect signed_in("bo").send(Server.shots.mine(id)).is_empty()
  })
}
