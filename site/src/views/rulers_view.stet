import ../numbers/numerals { Digits }
import ../units/catalog { Catalog }
import ../units/quantity { Quantity }
import ../units/writing
import ../working/conversion { Conversion }
import ../working/question { Question }
import ../working/rulers { Ruler, Span, Tick, Weight }

// Each ruler is this many pixels tall, and its marks start from the edge that touches the other.
const height = 62

table Placement | edge: Int | outward: Int | label_y: Int {
  upper         | height    | -1           | 38
  lower         | 0         | 1            | 34
}

table tick_length(weight: Weight) -> Int {
  :small  => 7
  :middle => 12
  :large  => 18
}

// The rulers stay still under the slider for as long as the question is the one that it set,
// unless one of its units is redefined so that they no longer suit it.
data Pinned { question: Question, span: Span }

pub view Rulers(
  catalog: Catalog,
  question: Question,
  conversion: Conversion,
  answer: Quantity,
  digits: Digits,
  on.ask: Question,
) {
  var pinned: Pinned? = none
  live span = if @pinned is some(kept)
      and kept.question == question
      and kept.span.suits(conversion) {
    kept.span
  } else {
    rulers.span_around(catalog, conversion)
  }

  live percent = @span.percent_at(conversion.quantity.amount)

  fn slide_to(mark: Int) {
    quantity = Quantity { amount: @span.amount_at(mark), measure: conversion.quantity.measure }
    next = Question { ..question, quantity: writing.field_text(catalog, quantity) }
    @pinned = Pinned { question: next, span: @span }
    on.ask(next)
  }

  // Letting go at an end moves the rulers along, so that the slider can go further.
  fn let_go() {
    if not 0.0 < @percent < 100.0 and not conversion.quantity.amount.is_zero() { @pinned = none }
  }

  quantity_text = writing.write(catalog, conversion.quantity, digits: digits).text()

  <figure>
    <div class="rulers">
      <Face ruler={rulers.upper_ruler(catalog, conversion, @span)} placement={:upper}/>
      <Face ruler={rulers.lower_ruler(catalog, conversion, @span)} placement={:lower}/>
      <div class="track">
        <div class="hairline" style.left="{@percent}%"></div>
        <span class="flag above" style.left="{@percent}%" style.translate="{-@percent}%">
          {quantity_text}
        </span>
        <span class="flag below" style.left="{@percent}%" style.translate="{-@percent}%">
          {writing.write(catalog, answer, digits: digits).text()}
        </span>
        <input
          type="range"
          aria-label="Slide along the rulers"
          aria-valuetext={quantity_text}
          min="0"
          max={@span.mark_count()}
          value={@span.nearest_mark(conversion.quantity.amount)}
          on.input={slide_to(value)}
          on.change={let_go()}
        />
      </div>
    </div>
    <figcaption>"Drag along the rulers to try other amounts."</figcaption>
  </figure>
}

view Face(ruler: Ruler, placement: Placement) {
  <div class="face {placement.name}">
    <span class="title">{ruler.title}</span>
    <svg width="100%" height={height} aria-hidden="true">
      for position, tick in ruler.ticks key position {
        tip = placement.edge + placement.outward * tick_length(tick.weight)
        <line x1="{tick.percent}%" x2="{tick.percent}%" y1={placement.edge} y2={tip}/>
      }
      // The styles show whichever set of labels suits the rulers' width.
      <g class="roomy"><Labels ticks={ruler.legible_ticks(1.0)} y={placement.label_y}/></g>
      <g class="sparse"><Labels ticks={ruler.legible_ticks(2.5)} y={placement.label_y}/></g>
    </svg>
  </div>
}

view Labels(ticks: [Tick], y: Int) {
  for position, tick in ticks key position { <text x="{tick.percent}%" y={y}>{tick.label}</text> }
}
