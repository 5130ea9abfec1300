import ../numbers/numerals
import ../working/chain { Link, Mark, Side }

const pen_count = 6

// Pointing at a struck unit lights up the others that it canceled with.
pub view Chain(links: [Link]) {
  var pointed: Text? = none

  <ol class="chain" aria-label="Chain of factors">
    for position, link in links key position {
      <li class.result={link.sign is "=" | "≈"}>
        if not link.sign.is_empty() { <span class="sign">"{link.sign} "</span> }
        <span class="fraction" data-caption={link.caption}>
          <Line side={link.top} pointed={edit @pointed}/>
          if not link.bottom.is_empty() {
            <span class="bar"><span class="sr-only">"over "</span></span>
            <Line side={link.bottom} pointed={edit @pointed}/>
          }
        </span>
      </li>
    }
  </ol>
}

view Line(side: Side, edit pointed: Text?) {
  <span class="line">
    if not side.number.is_empty() { "{side.number} " }
    // With the symbol in the key, a new unit is a new element, and its stroke is drawn afresh.
    for position, mark in side.marks key "{position} {mark.symbol}" {
      <Unit mark={mark} pointed={edit @pointed}/>
      " "
    }
  </span>
}

view Unit(mark: Mark, edit pointed: Text?) {
  if mark.left == mark.power {
    <b>{numerals.with_power(mark.base(), mark.power)}</b>
  } else {
    <span
      class="struck pen-{mark.group % pen_count}"
      class.lit={@pointed == mark.symbol}
      on.pointerenter={@pointed = mark.symbol}
      on.pointerleave={@pointed = none}
    >
      if mark.left == 0 {
        <del>{numerals.with_power(mark.base(), mark.power)}</del>
      } else {
        // As on paper, the old power is crossed out and the new one is written beside it.
        <b>{mark.base()}</b>
        <sup><del>"{mark.power}"</del>" "<b>"{mark.left}"</b></sup>
      }
    </span>
  }
}
