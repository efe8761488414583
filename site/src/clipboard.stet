// The ruled sheet on its clipboard.
import icons { Icon }
import locale
import ../../share/wording { time_text }
import ../../src/account { Me }
import ../../src/sheets { Line, SheetView, SlotView }
import ./break_dialog { Booking }
import ./line_actions { CoverButton, ManagerMenu }
import ./request_line { RequestLine }
import ./sheet_facts { all_lines, farmers_who_may_ask, hours_text }

pub view Clipboard(sheet: SheetView, me: Me, on.book: Booking, on.fill) {
  live askers = farmers_who_may_ask(sheet)

  // Blank slots drop off as they end, which keeps the present near the top.
  live shown = sheet.slots.filter(slot => slot.phase is not :ended or not slot.lines.is_empty())

  <article class="clipboard light">
    <div class="clip"></div>
    <div class="paper">
      <Heading
        sheet={sheet}
        may_fill={me.is_manager and not sheet.day.is_over}
        on.fill={on.fill()}
      />
      <div class="captions" aria-hidden="true">
        <span>"Time"</span>
        <div><span>"Stall"</span><span>"Needs"</span><span>"Covered by"</span></div>
      </div>
      <ol aria-label="Slots">
        for slot in @shown {
          may_ask = @askers.any(it => slot.free_places > 0 or it.slots_giving_way.has(slot.index))
          <SlotRow slot={slot} me={me} may_ask={may_ask} on.book={on.book(value)}/>
        }
      </ol>
      if @shown.is_empty() { <p class="footnote">"Nobody asked for a break."</p> }
      <p class="footnote">"One volunteer always stays at the information tent."</p>
    </div>
  </article>
}

view Heading(sheet: SheetView, may_fill: Bool, on.fill) {
  live lines = all_lines(sheet)
  live covered = @lines.count(line => line.status is :covered)
  live waiting = @lines.filter(line => line.round is :first and line.status is not :covered)

  <header>
    <div>
      <p class="kicker">"Stall break cover sheet"</p>
      <h1>{sheet.day.title}</h1>
      <p class="when">"{locale.date(sheet.day.date, :full)} · {hours_text(sheet.day)}"</p>
    </div>
    if not @lines.is_empty() {
      <p class="stamp" class.complete={@covered == @lines.size}>
        "{@covered} of {@lines.size} covered"
      </p>
    }
    <p class="seconds" role="status">
      if sheet.day.is_over {
        "This market is over."
      } else if @lines.is_empty() {
        "Nobody has asked for a break yet."
      } else if sheet.seconds_are_open {
        "Every first break is covered, so second breaks are open."
      } else {
        "Second breaks open once there's cover for {locale.list(@waiting.map(line => line.stall))}."
      }
    </p>
    if may_fill {
      <button on.click={on.fill()}><Icon name={icons.list_checks}/>"Fill the sheet"</button>
    }
  </header>
}

view SlotRow(slot: SlotView, me: Me, may_ask: Bool, on.book: Booking) {
  <li class="slot {slot.phase.name}">
    <div class="margin">
      <h2>{time_text(slot.from)}</h2>
      if slot.phase is :under_way { <span class="now">"Now"</span> }
    </div>
    <div>
      for line in slot.lines key line.terms.spot.farmer_id {
        label = "{line.stall} at {time_text(slot.from)}"
        <RequestLine line={line}>
          <CoverButton line={line} line_label={label} my_id={me.id}/>
          if me.is_manager and (line.may_change or line.may_withdraw) {
            <ManagerMenu
              line={line}
              line_label={label}
              on.change={on.book(Booking.changing(line))}
            />
          }
        </RequestLine>
      }
      if slot.phase is not :ended {
        <BlankLine slot={slot} may_ask={may_ask} on.ask={on.book(Booking { slot: slot.index })}/>
      }
    </div>
  </li>
}

view BlankLine(slot: SlotView, may_ask: Bool, on.ask) {
  <div class="blank">
    <span class="room" class.free={slot.free_places > 0}>{room_text(slot)}</span>
    if may_ask {
      <button class="small" aria-label="Ask for {time_text(slot.from)}" on.click={on.ask()}>
        <Icon name={icons.pen_line}/>"Ask"
      </button>
    }
    if not slot.at_tent.is_empty() {
      <span class="tent">"At the tent: {slot.at_tent.join(", ")}"</span>
    }
  </div>
}

fn room_text(slot: SlotView) -> Text {
  if slot.on_duty == 0 { return "Nobody on duty" }
  if slot.on_duty == 1 { return "Nobody to spare" }
  if slot.free_places == 0 { return "Full" }
  "{slot.free_places.with_noun("break", "breaks")} free"
}
