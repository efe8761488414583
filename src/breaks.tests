// These call the server directly, as anyone could.
import tasks
import server/scenarios { wait }
import ./main { play }
import ./market { Market, open_market }

test "of two farmers who ask for a slot's last break at once, one gets it" with scenarios {
  play(() => {
    Market { fay, gus, zoe, .. } = open_market()
    zoe.works(1, 6)
    farmers = [fay, gus]
    replies = simulate(only: [], () => tasks.map_index(2, i => {
      spot = Spot { slot: 0, farmer_id: farmers[i].id }
      farmers[i].client.post_call(Server.breaks.ask(fay.sheet_id, spot, :watch))
    }))

    expect replies.count(reply => reply.contains("That slot has no break left.")) == 1
    expect fay.lines().size == 1
  })
}

test "a second break is refused until every first one is covered" with scenarios {
  play(() => {
    Market { fay, gus, val, .. } = open_market()
    val.covers(fay.asks(0))
    his = gus.asks(5)
    expect fay.asks(3) fails e and e.code == "seconds_closed"
    val.covers(his)
    _ = fay.asks(3)
  })
}

test "changing a break to selling keeps its volunteer only if they're cleared" with scenarios {
  play(() => {
    Market { fay, gus, val, wes, .. } = open_market()
    (hers, his) = (fay.asks(0), gus.asks(0))
    wes.covers(hers)
    val.covers(his)
    fay.changes(hers, 0, :sell)
    gus.changes(his, 0, :sell)
    expect fay.lines() == ["0 Fay open", "0 Gus Val"]
  })
}

test "a break that has moved can't be claimed from a screen that's behind" with scenarios {
  play(() => {
    Market { fay, val, .. } = open_market()
    hers = fay.asks(0)
    fay.changes(hers, 4, :watch)
    expect val.covers(hers) fails e and e.message == "That request has been moved or canceled."
    expect fay.lines() == ["4 Fay open"]
  })
}

test "only a manager writes for another farmer, and a volunteer can't be one" with scenarios {
  play(() => {
    Market { meg, fay, gus, val, .. } = open_market()
    hers = Terms { sheet_id: fay.sheet_id, spot: Spot { slot: 0, farmer_id: fay.id }, need: :watch }
    writes = [
      Server.breaks.ask(hers.sheet_id, hers.spot, :watch),
      Server.breaks.change(Seen.of(hers), 0, :watch),
      Server.breaks.cancel(Seen.of(hers)),
    ]
    for write in writes {
      for other in [gus, val] {
        expect other.client.send(write) fails e and e.kind is :forbidden
      }

      meg.client.send(write)
    }

    expect val.asks(0) fails e and e.kind is :forbidden
  })
}

test "a day that has passed takes no requests, and a break that was had stays" with scenarios {
  play(() => {
    Market { fay, gus, val, .. } = open_market()
    hers = fay.asks(0)
    val.covers(hers)
    wait(24h)
    expect gus.asks(5) fails e and e.message == "That slot has already ended."
    expect fay.cancels(hers) fails e and e.code == "already_begun"
  })
}
