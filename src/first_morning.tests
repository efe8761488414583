// The example in README.md, a step at a time. Change the two together.
import test_tabs { BrowserTab, css, open_tab }
import server/scenarios { becomes_true, checkpoint }
import ./account { mailed_code }
import ./main { play }

fn joins(name: Str) -> BrowserTab {
  (tab, since) = (open_tab("/", browser: name), checkpoint())
  tab.click("Create an account")
  tab.type("Email", "{name.lower_ascii()}@example.com")
  tab.type("Name", name)
  tab.type("Password", "a-password")
  tab.click("Join")
  tab.type("Code", mailed_code(name, since))
  tab.click("Join")
  tab
}

test "the README's morning goes from a new server to a covered break" with scenarios, test_tabs {
  play(() => {
    meg = open_tab("/")
    meg.type("Email", "meg@example.com")
    meg.type("Password", "a-password")
    meg.click("Sign in")

    meg.click("Add a market day")
    meg.type("Market's name", "Mill Street Market")
    meg.type("Date", "2027-03-02")
    meg.type("Opens", "10:00")
    meg.type("Closes", "12:00")
    meg.click("Start the sheet")

    meg.click("People")
    for name in ["Val", "Wes"] {
      meg.click("Add someone")
      meg.type("Name", name)
      meg.type("What they do", "Volunteer")
      meg.click("Add")
    }

    meg.click("Sheet")
    for name in ["Val", "Wes"] {
      meg.click("Set {name}'s shift")
      meg.click("Save the shift")
    }

    expect meg.texts(css(".room")) == List.filled(6, Text("1 break free"))

    fay = joins("Fay")
    meg.click("People")
    meg.click("Let Fay in as a farmer")
    expect becomes_true(15s, () => fay.is_visible("Ask for a break"))
    for button in ["Ask for a break", "10:20 am", "Put it on the sheet"] { fay.click(button) }
    expect fay.is_visible("Waiting for a volunteer.")

    for button in ["Sheet", "Manage Fay's stall at 10:20 am", "Send Wes"] { meg.click(button) }
    expect meg.is_visible("1 of 1 covered") and meg.is_visible("At the tent: Val")
    expect becomes_true(15s, () => fay.is_visible("Wes is covering for you."))
  })
}
