import ../rules/supply { State, Supply }

pub view Swatch(supply: Supply) { <i class="swatch is-{supply.name}"></i> }

pub view Legend(children: view()) {
  <ul class="legend">
    for supply in Supply.all { <li><Swatch supply={supply}/>{supply.label}</li> }
    <li><i class="swatch is-both"></i>{State.both.label}</li>
    children()
  </ul>
}

// The labels for a drawing that's 24 hours wide.
pub view HourAxis() {
  <div class="hour-axis" aria-hidden="true">
    for label in ["12 am", "6 am", "12 pm", "6 pm"] { <span>{label}</span> }
  </div>
}
