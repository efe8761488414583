// How a sheet that an earlier release saved is read.
part of sheet

pub Sheet is store.Row {
  version = 2

  // Each farmer's list starts with the names on her requests.
  fn upgrade(take old: SheetV1) -> Sheet {
    readers = names_by_farmer(old.slots.flat_map(slot => slot.line))
    Sheet { title: old.title, date: old.date, slots: old.slots, readers }
  }
}

fn names_by_farmer(requests: [Request]) -> Map<Text, List<Text>> {
  claim every request in requests { lists_volunteer(result, request) }

  var readers = Map<Text, List<Text>>()
  for done, request in requests {
    invariant every i in 0..done { lists_volunteer(readers, requests[i]) }

    for id in request.crossed_out {
      invariant every i in 0..done { lists_volunteer(readers, requests[i]) }

      add_reader(edit readers, request.farmer_id, id)
    }

    if request.volunteer_id is some(id) { add_reader(edit readers, request.farmer_id, id) }
  }

  readers
}

// This is a Sheet from before it listed readers, with the claims that it had then.
type SheetV1 { title: Title, date: Date, slots: List<Slot> }
  claim @slots.size > 0
  claim every slot in @slots { slot.period.starts_at < slot.period.ends_at }
  claim every i in 1..@slots.size { @slots[i - 1].period.ends_at == @slots[i].period.starts_at }
  // allow(slow-guard): A sheet never has more than two requests for each farmer who was let in.
  claim every i, slot in @slots {
    every request in slot.line {
      every j, other in @slots {
        i == j or not other.has_break(request.farmer_id, request.round)
      }
    }
  }
  // allow(slow-guard): They're the same few requests.
  claim every slot in @slots {
    every request in slot.line {
      any other in @slots { other.has_break(request.farmer_id, :first) }
    }
  }

pub SheetV1 is store.Row
