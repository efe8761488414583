import server/scenarios { anonymous, wait }
import ./account { joined, signed_in }
import ./days { add_day }
import ./main { play }
import ./market { Market, open_market }

test "each slot's breaks follow from who is on duty in it" with scenarios {
  play(() => {
    Market { fay, val, wes, zoe, .. } = open_market()
    val.works(0, 5)
    wes.works(1, 4)
    zoe.works(2, 3)
    expect fay.reads().slots.map(slot => slot.on_duty) == [1, 2, 3, 2, 1, 0]
    expect fay.reads().slots.map(slot => slot.free_places) == [0, 1, 2, 1, 0, 0]
    expect wes.reads().volunteers.map(it => it.shift) == [some(Shift { from: 1, until: 4 })]
  })
}

test "the current sheet is the next to close, or else the last" with scenarios {
  play(() => {
    meg = signed_in("meg")
    expect meg.send(Server.sheets.current()) is none
    later = add_day(meg, "2027-03-01", "12:00", "13:00")
    sooner = add_day(meg, "2027-03-01", "08:00", "10:00")
    expect meg.send(Server.sheets.current())?.day.id == sooner
    wait(each(1h, 5h))
    expect meg.send(Server.sheets.current())?.day.id == later
  })
}

test "nobody sees a sheet until they're let in, or if they're turned away" with scenarios {
  play(() => {
    Market { meg, .. } = open_market()
    reading = Server.sheets.one(meg.sheet_id)
    expect anonymous().send(reading) fails e and e.kind is :signed_out
    for stranger in [joined("Mal"), meg.lets_in("Ned", :off_roster).client] {
      expect stranger.send(reading) fails e and e.kind is :forbidden
      expect stranger.send(Server.sheets.current()) is none
    }
  })
}
