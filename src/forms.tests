// What scenes do with the page's forms.
import test_tabs { BrowserTab, css }
import server/scenarios { wait }
import ./market { Member }

// Opens the form that changes Fay's break at `time`, as she would, or else as a manager would.
pub fn open_break_form(writer: Member, fay: Member, time: Str) -> BrowserTab {
  tab = writer.client.open_tab("/")
  if writer.id == fay.id {
    tab.click("Change {time}")
  } else {
    tab.click("Manage Fay's stall at {time}")
    tab.click("Change the request")
  }

  tab
}

// Makes the other change while the save is on its way.
pub fn save_overtaken(tab: BrowserTab, button: Str, other_change: fn()) {
  tab.set_network(:late_request(2s))
  tab.click(button)
  other_change()
  wait(3s)
}

pub fn errors(tab: BrowserTab) -> List<Text> {
  tab.texts(css("dialog :is(.form-error, .field-error)"))
}
