// Steps that the tests share, to ask a question and to write out what it gets.
import ../numbers/numerals { with_power }
import ../units/quantity { Sense }
import ../units/standard { standard_catalog }
import ./attempt { Attempt }
import ./chain { Link, Side }
import ./conversion { Conversion, Question }

// The sense only matters if a degree is doubtful.
pub fn conversion_of(quantity: Str, target: Str, sense: Sense = :change) -> Conversion {
  Attempt(standard_catalog, Question { quantity, target, sense }).conversion
    else panic("{quantity} to {target} isn't converted")
}

// Writes a chain on one line, with what's struck in square brackets.
pub fn chain_text(links: [Link]) -> Text {
  texts = links.map(link => {
    below = if link.bottom.is_empty() { "" } else { " / {side_text(link.bottom)}" }
    "{link.sign} {side_text(link.top)}{below}"
  })

  texts.join(" ").trim()
}

fn side_text(side: Side) -> Text {
  marks = side.marks.map(mark => {
    (whole, left) = (with_power(mark.base(), mark.power), with_power(mark.base(), mark.left))
    if mark.left == mark.power {
      whole
    } else if mark.left == 0 {
      "[{whole}]"
    } else {
      "[{whole}]→{left}"
    }
  })

  "{side.number} {marks.join(" ")}".trim()
}
