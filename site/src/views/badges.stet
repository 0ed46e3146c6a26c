import ../rules/row { Status }

table tone(status: Status) -> Literal {
  :sorted         => "success"
  :needs_approval => "warning"
  :duplicate      => "neutral"
  else            => "danger"
}

pub view StatusBadge(status: Status) { <span class="badge {tone(status)}">{status.label}</span> }

pub view Numeral(subtask: Int) {
  <span class="numeral hue-{subtask % 6 + 1}">"{subtask + 1}"</span>
}

pub view SamplesNumeral() { <span class="numeral samples">"0"</span> }
