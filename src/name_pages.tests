// Scenes in which names and titles run from right to left, or try to make other words do so.
import calls { Edit }
import test_tabs { BrowserTab, css }
import server/scenarios { wait }
import ../share/direction { steers_nothing }
import ../share/outcome { detour }
import ./helpers/contests { started }
import ./helpers/players { solution }
import ./helpers/setters { drafted, published }
import ./helpers/users { joined_as, signed_in }
import ./main { play }
import ./seasons
import ./shots

with scenarios, test_tabs

test "a name and a title that end in U+202E leave the words after them as they are" {
  play(() => {
    _ = (published(joined_as("eve", "Eve\u{202E}"), "Dusk\u{202E}"), started("Spring"))
    wait(40s)
    tab = signed_in("admin").open_tab("/")
    expect tab.texts(css(".tile small"))[0] == "By Eve · closes in 59 minutes"
    tab.click(css(".tile a"))
    expect tab.texts(css(".byline")) == ["By Eve · closes Mar 1, 2027, 10:00 AM · No shots fired"]
    tab.click("Add to the season")
    expect tab.texts(css("dialog h2")) == ["Add “Dusk” to “Spring”?"]
    tab.visit("/people")
    expect tab.has_text(css(".list"), "Eve (eve@example.com)")
  })
}

test "someone joins under a Hebrew name, which is laid out by itself and sorted by its letters" {
  play(() => {
    dana: Text = "\u{5D3}\u{5E0}\u{5D4}"
    setter = joined_as("dana", dana)
    id = published(setter)
    expect setter.open_tab("/").has_text(css(".tile"), "By \u{2068}{dana}\u{2069} · closes")

    for (login, name) in [("zed", "Zed"), ("amy", "Amy {dana}")] {
      joined_as(login, name).send(Server.shots.fire(id, solution()))
    }

    wait(61m)
    tab = setter.open_tab("/puzzles/{id}")
    tab.click("Player")
    expect tab.texts(css(".ranking .player")) == ["\u{2068}Amy {dana}\u{2069}", "Zed"]
  })
}

// ## Every screen

fn look_at(tab: BrowserTab) {
  expect tab.screen().contains("Eve")
  for text in tab.texts(css("body")) + [tab.title()] { expect steers_nothing(text) }
}

fn look_at_question(tab: BrowserTab, button: Str) {
  tab.click(button)
  look_at(tab)
  tab.click("Cancel")
}

test "no name or title steers the app's words, on any screen or in any question" {
  set_time_limit(5m)
  ending: Str = each(
    "\u{202E}",
    "\u{2069}\u{202E}",                // This ends an isolate that's put around it.
    "\u{2067}",                        // This uses up such an isolate's end.
    "\u{5D0}\u{2029}\u{202B}\u{5D1}",  // A new paragraph ends one too.
    "\u{200F}",
    "\u{5D3}\u{5E0}\u{5D4}",
    "\u{639}\u{644}\u{64A}\u{661}",
  )

  play(() => {
    odd: Text = "Eve{ending}"
    (eve, player) = (joined_as("eve", odd), joined_as("bo", "{odd}2"))
    (season, id, admin) = (started(odd), published(eve, odd), signed_in("admin"))
    player.send(Server.shots.fire(id, solution()))
    expect admin.send(Server.seasons.start("Next", 1)) fails e and steers_nothing(e.message)

    setter = eve.open_tab("/workshop/{drafted(eve, detour, odd)}")
    for button in ["Delete draft", "Publish"] { look_at_question(setter, button) }
    setter.click("Workshop")
    look_at(setter)

    staff = admin.open_tab("/puzzles/{id}")
    for button in ["Take down", "Add to the season"] { look_at_question(staff, button) }
    admin.send(Server.seasons.add_round(season, id))
    for address in ["/", "/people", "/seasons"] {
      staff.visit(address)
      look_at(staff)
    }

    look_at_question(staff, "Finish the season")
    wait(61m)
    admin.send(Server.seasons.finish(season))
    reader = player.open_tab("/puzzles/{id}")
    for target in [
      "Show the setter's layout",
      css(".ranking .player"),
      css(".round a"),
      "Seasons",
    ] {
      reader.click(target)
      look_at(reader)
    }

    reader.visit("/puzzles")
    look_at(reader)
  })
}

test "the form for retitling reads as usual when it quotes someone else's new title" {
  play(() => {
    (season, admin) = (started("Spring"), signed_in("admin"))
    tab = admin.open_tab("/seasons")
    tab.click("Retitle")
    tab.type("Title", "Mine")
    _ = admin.send(Server.seasons.retitle(season, Edit.of("Spring", "Eve\u{202E}")))
    wait(2s)
    tab.click("Save")
    expect tab.has_text(css("dialog"), "This changed to “Eve” while you were editing.")
    expect admin.send(Server.seasons.retitle(season, Edit.of("Eve", "\u{202E}"))) fails e
      and e.message == "Enter a title of up to 60 characters."
  })
}
