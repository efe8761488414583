// Changing or canceling a break just as a volunteer signs up for it.
import test_tabs { BrowserTab, css }
import server/scenarios { becomes_true, wait }
import ./forms { errors, open_break_form, save_overtaken }
import ./main { play }
import ./market { Market, Member, open_market }

const save = "Put it on the sheet"

test "a move is stopped if he signs up on its way, and she can then keep him"
    with scenarios, test_tabs {
  play(() => {
    Market { meg, fay, wes, .. } = open_market()
    hers = fay.asks(1)
    tab = open_break_form(each(fay, meg), fay, "10:20 am")
    tab.click("10:40 am")
    save_overtaken(tab, save, () => if each(true, false) {
      wes.covers(hers)
    } else {
      meg.saves(meg.plans())
    })

    expect errors(tab) == ["Wes has just signed up for this break."]
    expect fay.lines() == ["1 Fay Wes"] and fay.crossed_out().is_empty()
    expect tab.is_checked("Keep Wes")
    tab.click(save)
    expect fay.lines() == ["2 Fay Wes"]
  })
}

test "a move that drops one volunteer doesn't drop his replacement" with scenarios, test_tabs {
  play(() => {
    Market { fay, wes, zoe, .. } = open_market()
    hers = fay.asks(1)
    wes.covers(hers)
    (tab, is_replaced) = (open_break_form(fay, fay, "10:20 am"), each(true, false))
    tab.click("10:40 am")
    tab.click("Keep Wes")
    save_overtaken(tab, save, () => {
      wes.takes_off(wes, hers)
      if is_replaced { zoe.covers(hers) }
    })

    if is_replaced {
      expect errors(tab) == ["Zoe has just signed up for this break."]
      expect fay.lines() == ["1 Fay Zoe"]
      expect tab.texts(css("dialog .alert"))
        == ["Zoe will come off it, and it will need covering again."]
      tab.click(save)
    }

    expect fay.lines() == ["2 Fay open"] and tab.count(css("dialog")) == 0
  })
}

test "a change to selling is stopped only if whoever signs up can't sell"
    with scenarios, test_tabs {
  play(() => {
    Market { fay, val, wes, .. } = open_market()
    hers = fay.asks(1)
    tab = open_break_form(fay, fay, "10:20 am")
    tab.click("Keep selling")
    is_cleared = each(false, true)
    save_overtaken(tab, save, () => if is_cleared { val.covers(hers) } else { wes.covers(hers) })
    need = fay.reads().slots[1].lines[0].terms.need
    if is_cleared {
      expect fay.lines() == ["1 Fay Val"] and need is :sell and tab.count(css("dialog")) == 0
    } else {
      expect errors(tab) == ["Wes has just signed up for this break."]
      expect fay.lines() == ["1 Fay Wes"] and need is :watch
    }
  })
}

test "a move that would be refused anyway gives that reason" with scenarios, test_tabs {
  play(() => {
    Market { fay, gus, wes, zoe, .. } = open_market()
    zoe.works(0, 2)
    hers = fay.asks(1)
    tab = open_break_form(fay, fay, "10:20 am")
    tab.click("10:40 am")
    save_overtaken(tab, save, () => {
      wes.covers(hers)
      _ = gus.asks(2)
    })

    expect errors(tab) == ["That slot has no break left. One volunteer always stays at the tent."]
  })
}

test "a cancellation isn't stopped if he signs up while she's being asked"
    with scenarios, test_tabs {
  play(() => {
    Market { fay, wes, .. } = open_market()
    (hers, tab) = (fay.asks(1), fay.client.open_tab("/"))
    tab.click("Cancel 10:20 am")
    wes.covers(hers)
    wait(each(0s, 20s))
    tab.click("Cancel the break")
    expect fay.lines().is_empty() and tab.texts(css(".room"))[1] == "2 breaks free"
    expect becomes_true(15s, () => tab.is_visible("Could have read it: Wes"))
  })
}
