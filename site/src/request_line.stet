// One request's line on the sheet.
import icons { Icon }
import ../../src/model/request { Need }
import ../../src/sheets { Line, Status }

pub table need_label(need: Need) -> Str {
  :watch => "Watch the table"
  :sell  => "Keep selling"
}

pub table status_label(status: Status) -> Str {
  :open    => "Needs a volunteer"
  :covered => "Covered"
  :standby => "On standby"
  :held    => "After first breaks"
  :missed  => "Missed"
}

pub view NeedTag(need: Need) {
  <span class="need {need.name}">
    <Icon name={if need is :sell { icons.banknote } else { icons.eye }}/>
    {need_label(need)}
  </span>
}

// The children are the line's buttons.
pub view RequestLine(line: Line, children: view()) {
  <div class="line {line.status.name}">
    <div class="who">
      <span class="stall ink">{line.stall}</span>
      <small>
        {line.farmer}
        if line.round is :second { " · second break" }
      </small>
    </div>
    <NeedTag need={line.terms.need}/>
    <div class="cover">
      for i, name in line.crossed_out key i { <del class="ink">{name}</del> }
      if line.volunteer is some(volunteer) {
        <small class="caption">"Covered by"</small>
        <span class="outcome ink">{volunteer.name}</span>
      } else {
        <span class="outcome wanted">{status_label(line.status)}</span>
      }
      children()
      if line.status is :open and line.why_not is some(reason) {
        <small class="why">{reason}</small>
      }
    </div>
  </div>
}
