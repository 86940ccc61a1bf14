// How far off the island's feather is, and its arrival.
import icons { Icon }
import ./session

pub view FeatherNote() {
  if session.weeks_to_feather is some(weeks) {
    <small class="feather-note">
      <Icon name={icons.feather}/>"Feather in {weeks.with_noun("more week", "more weeks")}"
    </small>
  } else if session.has_feather {
    <small class="feather-note earned"><Icon name={icons.feather}/>"Feather earned"</small>
  }
}

pub view FallingFeather() {
  <div class="falling-feather"><Icon name={icons.feather}/></div>
}
