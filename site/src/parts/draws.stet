import ../rules/ledger { Charge }
import ../rules/lengths { show }
import ../words
import ./shapes { layer_of }

// Where the minutes for a piece of work came from.
pub view Draws(charge: Charge) {
  <ul class="draws">
    for i, draw in charge.draws key i {
      <li class="layer-{layer_of(draw.grant.source).name}">
        <span class="swatch"></span>"{show(draw.minutes)} from {words.source(draw.grant.source)}"
      </li>
    }
    if charge.extra > 0 {
      <li class="layer-extra"><span class="swatch"></span>"{show(charge.extra)} extra"</li>
    }
  </ul>
}
