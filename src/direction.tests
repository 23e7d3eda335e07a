// Scenes in which names and titles run from right to left, or try to make other words do so.
import test_tabs { BrowserTab, css }
import server/scenarios { TestClient, anonymous, checkpoint, wait }
import ./account { mailed_code, signed_in }
import ./main { play }
import ./puzzles { published }
import ./seasons { started }

with scenarios, test_tabs

// Joins under this name, with the address LOGIN@example.com.
fn joined_as(login: Str, name: account.UserName) -> TestClient {
  (email, since) = (Text("{login}@example.com"), checkpoint())
  anonymous().send(Server.account.join(name, email, "a-password", none))
  anonymous().send(Server.account.join(name, email, "a-password", mailed_code(login, since)))
  signed_in(login)
}

test "a name and a title that end in U+202E leave the words after them as they are" {
  play(() => {
    _ = (published(joined_as("eve", "Eve\u{202E}"), "Dusk\u{202E}"), started("Spring"))
    wait(40s)
    tab = signed_in("admin").open_tab("/")
    expect tab.texts(css(".tile small"))[0] == "By Eve · closes in 59 minutes"
    tab.click(css(".tile a"))
    expect tab.texts(css(".byline")) == ["By Eve · closes Mar 1, 2027, 10:00 AM · No shots fired"]
    tab.click("Add to the season")
    expect tab.texts(css("dialog h2")) == ["Add “Dusk” to “Spring”?"]
    tab.visit("/people")
    expect tab.has_text(css(".list"), "Eve (eve@example.com)")
  })
}
