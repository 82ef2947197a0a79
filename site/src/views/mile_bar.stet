// A bar that shows how some miles divide between those who answer for them.
import ../rules/tally { Share, Tally }
import ../words

pub view MileBar(miles: Tally) {
  <div class="mile-bar" aria-hidden="true">
    for share in Share.all if miles.miles(share) > 0 {
      <span data-share={share.name} style.flex-grow={miles.miles(share).units}></span>
    }
  </div>
}

pub view MileKey(miles: Tally) {
  <dl class="mile-key">
    for share in Share.all {
      <div data-share={share.name}>
        <dt>{share.label}</dt>
        <dd>{words.miles(miles.miles(share))}</dd>
      </div>
    }
  </dl>
}
