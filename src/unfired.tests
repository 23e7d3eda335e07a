// Scenes about the parts that a player has placed and not fired.
import json
import test_tabs { BrowserTab, css, open_tab }
import server/scenarios { anonymous, checkpoint, wait }
import ./helpers/benches { parts_on, place }
import ./helpers/players { stray }
import ./helpers/setters { published }
import ./helpers/users { id_of, joined, mailed_code, sign_in_by_form, signed_in }
import ./main { play }
import ./people
import ./reset
import ./shots

with scenarios, test_tabs

const two_mirrors: List<Text> = ["A4: rising mirror", "B4: rising mirror"]

// Bo signs in at a browser, and places two mirrors on Ann's puzzle. Returns its id and his tab.
fn bo_begins() -> (Text, BrowserTab) {
  (id, _) = (published(joined("ann"), open_for: :day), joined("bo"))
  tab = open_tab("/puzzles/{id}")
  sign_in_by_form(tab, "bo", "a-password")
  place(tab, "Mirror", "A4 B4")
  (id, tab)
}

// Follows a mailed link in this tab, as far as the form for signing in. The password stays the
// same.
fn reset_password(tab: BrowserTab, name: Str) {
  since = checkpoint()
  anonymous().send(Server.reset.send_link("{name}@example.com"))
  tab.visit("/reset#{mailed_code(name, since)}")
  tab.type("Password", "a-password")
  for target in ["Set password", "Sign in with it"] { tab.click(target) }
}

test "the tabs of one browser show the same unfired parts" {
  play(() => {
    (id, first) = bo_begins()
    second = open_tab("/puzzles/{id}")
    place(second, "Mirror", "C4 D4 E4")
    second.close()
    other_four: List<Text> = [
      "B4: rising mirror", "C4: rising mirror", "D4: rising mirror", "E4: rising mirror",
    ]
    expect parts_on(first) == ["A4: rising mirror"] + other_four

    place(first, "Mirror", "A4")
    first.reload()
    expect parts_on(first) == ["A4: falling mirror"] + other_four
    expect signed_in("bo").send(Server.shots.mine(id)).is_empty()
  })
}

test "a tab shows a shot that another fired, and can undo the other's change" {
  play(() => {
    (id, bo) = (published(joined("ann")), joined("bo"))
    (first, second) = (bo.open_tab("/puzzles/{id}"), bo.open_tab("/puzzles/{id}"))
    place(first, "Mirror", "A4")
    second.click("Fire shot 1")
    wait(2s)
    expect first.texts(css(".report h2")) == ["Shot 1"]
    expect first.is_visible("The target needs 2 pieces, and got 1.")

    place(second, "Mirror", "B4")
    expect parts_on(first) == two_mirrors
    expect first.texts(css(".report h2")) == ["Shot 1, before your changes"]
    first.click("Undo")
    for tab in [first, second] { expect parts_on(tab) == ["A4: rising mirror"] }
    expect bo.send(Server.shots.mine(id)).size == 1
  })
}

test "unfired parts outlast a password reset, unless someone else then signs in" {
  play(() => {
    ((id, tab), _) = (bo_begins(), joined("cy"))
    (resets, signs_in) = each(("bo", "bo"), ("cy", "cy"), ("cy", "bo"))
    reset_password(tab, resets)
    sign_in_by_form(tab, signs_in, "a-password")
    expect tab.address() == "/" and tab.has_text(css(".account-link"), signs_in)
    tab.click("Detour")
    expect parts_on(tab) == if signs_in == "bo" { two_mirrors } else { [] }
    expect signed_in("bo").send(Server.shots.mine(id)).is_empty()
  })
}

test "someone who signs in after a reset doesn't see parts in a tab that was left open" {
  play(() => {
    ((_, left_open), _) = (bo_begins(), joined("cy"))
    tab = open_tab("/")
    reset_password(tab, "cy")
    sign_in_by_form(tab, "cy", "a-password")
    wait(2s)
    expect left_open.has_text(css(".account-link"), "cy") and parts_on(left_open).is_empty()
  })
}

test "a tab that was frozen catches up before its next click" {
  play(() => {
    (id, tab) = bo_begins()
    tab.hide()
    tab.store(:local, "layout/{id}", json.encode(stray(0) + stray(1) + stray(2)), is_heard: false)
    tab.show()
    place(tab, "Mirror", "E4")
    tab.reload()
    expect parts_on(tab) == two_mirrors + ["C4: rising mirror", "E4: rising mirror"]
  })
}

// ## Drawn runs
// Bo has the puzzle in two tabs, and does anything but sign out.

type Square = a4 | b4 | c4

type Step =
  | click(Square)
  | remove_all
  | reload
  | leave_and_return
  | hide_other_and_click(Square)
  | lose_session
  | reset_password

// Each click moves a square on from empty to rising, to falling, and back to empty.
fn after_clicks(clicks: [Square]) -> List<Text> {
  Square.all.filter_map(square => match clicks.count(it => it == square) % 3 {
    0 => none
    1 => some(Text("{square.name.upper_ascii()}: rising mirror"))
    else => some(Text("{square.name.upper_ascii()}: falling mirror"))
  })
}

test "until a player signs out, each tab has all that they've placed" (steps: [(Bool, Step); 3]) {
  set_time_limit(5m)
  play(() => {
    (id, first) = bo_begins()
    (second, admin) = (open_tab("/puzzles/{id}"), signed_in("admin"))
    var clicks: List<Square> = [:a4, :b4]
    var has_reset = false
    for (is_in_first, step) in steps {
      (tab, other) = if is_in_first { (first, second) } else { (second, first) }
      match step {
        :click(square) | :hide_other_and_click(square) => {
          if step is :hide_other_and_click(_) { other.hide() }
          place(tab, "Mirror", square.name.upper_ascii())
          clicks.push(square)
          other.show()
        }
        :remove_all => {
          if tab.is_enabled("Remove all parts") { tab.click("Remove all parts") }
          clicks.clear()
        }
        :reload => tab.reload()
        :leave_and_return => {
          tab.click("Learn")
          tab.back()
        }
        :lose_session => {
          for is_disabled in [true, false] {
            admin.send(Server.people.set_disabled(id_of(admin, "bo"), is_disabled))
          }

          wait(1m)
          sign_in_by_form(tab, "bo", "a-password")
        }
        :reset_password => {
          if has_reset { wait(11m) }  // A link is sent at most every ten minutes.
          has_reset = true
          reset_password(tab, "bo")
          sign_in_by_form(tab, "bo", "a-password")
          tab.click("Detour")
        }
      }

      wait(5s)
      expect parts_on(tab) == after_clicks(clicks) and parts_on(other) == after_clicks(clicks)
    }
  })
}
