// Scenes in which a setter has one draft open on two devices.
import test_server
import test_tabs { BrowserTab, css }
import server/scenarios { TestClient, wait }
import ../share/outcome { detour }
import ./account { joined }
import ./copying { designs_of }
import ./drafts { drafted }
import ./main { play }
import ./workshop { changed_elsewhere, place }

with scenarios, test_tabs

// Ann, and her draft "Detour" on her laptop and her phone.
fn on_two_devices() -> (TestClient, BrowserTab, BrowserTab) {
  ann = joined("ann")
  address: Text = "/workshop/{drafted(ann, detour)}"
  (laptop, phone) = (ann.open_tab(address), ann.open_tab(address, browser: "phone"))
  (ann, laptop, phone)
}

// The squares that have a part on them, in the setter's newest draft.
fn saved_squares(setter: TestClient) -> Text {
  designs_of(setter)[0].setup.layout.map(part => part.cell.label()).join(" ")
}

test "a change that undoes a save whose reply was lost isn't overwritten unasked" {
  play(() => {
    (ann, laptop, phone) = on_two_devices()
    laptop.set_network(:lost_reply(test_server.every_time), only: "drafts/save")
    place(laptop, "Mirror", "A4")
    wait(50s)
    laptop.set_network(:ok)
    expect saved_squares(ann) == "B1 D1 B2 E2 A4"

    phone_erases = each(false, true)
    if phone_erases {
      phone.click("Load the saved version")
      place(phone, "Erase", "A4")
    }

    place(laptop, "Mirror", "C4")
    wait(2s)
    expect laptop.is_visible(changed_elsewhere) == phone_erases
    if phone_erases {
      expect saved_squares(ann) == "B1 D1 B2 E2"
      laptop.click("Save this version")
    }

    expect saved_squares(ann) == "B1 D1 B2 E2 A4 C4"
    expect laptop.has_text(css("hgroup"), "Draft saved.")
  })
}
