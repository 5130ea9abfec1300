// Steps that the tests share, to ask a question and to write out what it gets.
import ../numbers/numerals { with_power }
import ../units/catalog { Catalog }
import ../units/quantity { Sense }
import ../units/standard { standard_catalog }
import ../units/writing
import ./attempt { Attempt }
import ./chain { Link, Side, lay_out }
import ./conversion { Conversion }
import ./factors { Route }
import ./question { Question }
import ./way_back { way_back }

pub fn attempt_at(
  quantity: Str,
  target: Str,
  sense: Sense? = none,
  catalog: Catalog = standard_catalog,
) -> Attempt {
  Attempt(catalog, Question { quantity, target, sense })
}

// The sense only matters if a degree is doubtful.
pub fn conversion_of(
  quantity: Str,
  target: Str,
  sense: Sense = :change,
  catalog: Catalog = standard_catalog,
) -> Conversion {
  attempt_at(quantity, target, sense: sense, catalog: catalog).conversion()
    else panic("{quantity} to {target} isn't converted")
}

// What pressing "Convert back" gives.
pub fn converted_back(there: Conversion, catalog: Catalog = standard_catalog) -> Conversion {
  back = way_back(catalog, there) else panic("there's no way back")
  Attempt(catalog, back).conversion() else panic("the way back is refused")
}

// The answer, or why there's none. An exact one is written in full, and any other to six digits.
pub fn result_of(
  quantity: Str,
  target: Str,
  sense: Sense? = none,
  catalog: Catalog = standard_catalog,
) -> Text {
  match attempt_at(quantity, target, sense: sense, catalog: catalog).verdict {
    :unread => "unread"
    :held_up(_) => "held up"
    :second_reading(_) => "second reading"
    :needs_sense => "asks"
    :refused(refusal, _) => refusal.message
    :worked_out(conversion, _) => answer_text(catalog, conversion)
  }
}

fn answer_text(catalog: Catalog, conversion: Conversion) -> Text {
  if conversion.outcome is :mismatched(_) { return "mismatch" }
  answer = conversion.answer() else return "1 ÷ 0"
  text = if conversion.is_exact {
    writing.write(catalog, answer).text()
  } else {
    "≈ {writing.write(catalog, answer, digits: 6).text()}"
  }

  if conversion.is_flipped() { "flipped {text}" } else { text }
}

// The chain of a question that has an answer, with that to four digits.
pub fn drawn(
  quantity: Str,
  target: Str,
  route: Route = :shortcuts,
  sense: Sense = :change,
  catalog: Catalog = standard_catalog,
) -> Text {
  conversion = conversion_of(quantity, target, sense: sense, catalog: catalog)
  chain_text(lay_out(catalog, conversion, route, 4))
}

// Writes a chain on one line, with what's struck in square brackets.
pub fn chain_text(links: [Link]) -> Text {
  texts = links.map(link => {
    below = if link.bottom.is_empty() { "" } else { " / {side_text(link.bottom)}" }
    "{link.sign} {side_text(link.top)}{below}"
  })

  texts.join(" ").trim()
}

fn side_text(side: Side) -> Text {
  marks = side.marks.map(mark => {
    (whole, left) = (with_power(mark.base(), mark.power), with_power(mark.base(), mark.left))
    if mark.left == mark.power {
      whole
    } else if mark.left == 0 {
      "[{whole}]"
    } else {
      "[{whole}]→{left}"
    }
  })

  "{side.number} {marks.join(" ")}".trim()
}
