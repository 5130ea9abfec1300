// Two forms of slash have a second reading: 1 / 2 cup may be a fraction, and 25 g/58.44 g/mol may
// divide by the whole quantity. This rewrites the text so that it has only that meaning.
import ../units/catalog { Catalog }
import ./signs { has_cold_degree, with_signs }
import ./splice { Splice, spliced }
import ./tokenizer { tokenize }
import ./tokens { Token }

// Rereads each such slash by itself, and then all of them at once, as 1 / 2 in × 3 / 4 in needs.
pub fn second_readings(catalog: Catalog, text: Str, may_have_readings: Bool) -> List<Text> {
  plain = tokenize(text, catalog: catalog) catch _ { return [] }
  signed = with_signs(catalog, plain, false)

  // Where a thermometer may read below zero, a slash before a minus is only taken as it's written.
  tokens = if may_have_readings and has_cold_degree(catalog, signed) { plain } else { signed }
  var readings = List<Text>(), together = List<Splice>()
  for at in 1..tokens.size {
    if not is_near_unit(tokens[at..]) { continue }
    for found in [as_fraction(text, tokens[at - 1..]), as_division(text, tokens[at - 1..])] {
      splice = found else continue
      readings.push(spliced(text, [splice]))
      if together.all(earlier => earlier.to <= splice.from) { together.push(splice) }
    }
  }

  if together.size > 1 { readings.push(spliced(text, together)) }
  readings.filter(reading => reading != text)
}

// A reading only matters if it moves a unit across the bar, so a long row of numbers needn't be
// read again for each slash. The unit is furthest off in 1 / 2 per 5 s.
fn is_near_unit(tokens: [Token]) -> Bool {
  tokens.first_items(5).any(token => token.kind is :word(_) | :leading_power(_) | :open)
}

fn as_fraction(text: Str, tokens: [Token]) -> Splice? {
  [top, slash, bottom, ..] = tokens else return none
  is_between_numbers = top.kind is :number(_) and bottom.kind is :number(_)
  has_space = top.to < slash.from or slash.to < bottom.from
  if not (is_slash(text, slash) and is_between_numbers and has_space) { return none }

  // Closing up 1 million / 4 wouldn't make one number of it, so that gets brackets.
  closed = "{typed(text, top)}/{text[bottom.start()..bottom.to]}"
  is_one_number = (tokenize(closed).size == 1) catch _ { false }
  Splice {
    from: top.from,
    to: bottom.to,
    text: if is_one_number { closed } else { "({text[top.from..bottom.to]})" },
  }
}

// The slash inside the quantity is closed up, or it would end the divisor in 40 L ÷ 8 L / 100 km.
fn as_division(text: Str, tokens: [Token]) -> Splice? {
  [before, sign, number, next, after_next, ..] = tokens else return none
  is_dividing = is_slash(text, sign) or sign.kind == :divided_by
  if not is_dividing or number.kind is not :number(_) { return none }

  // In 25 g/2/58.44 g/mol, nobody means the fraction 2/58.44.
  if is_slash(text, next) and after_next.kind is :number(_) { return none }
  inner = try find_per(tokens, 2)
  below = try tokens.get(inner + 1)
  above = text[number.start()..tokens[inner - 1].to]

  // Closed up, ^1 / 100 would be refused as a root.
  can_close_up = is_slash(text, tokens[inner]) and not above.ends_with("^1")
  start = " ÷ {above}{if can_close_up { "/" } else { " per " }}"
  if below.minus is none {
    return Splice { from: before.to, to: below.from, text: start }
  }

  // After a slash that's closed up, a minus needs brackets.
  to = tokens[end_of_sum(tokens, inner + 1) - 1].to
  Splice { from: before.to, to, text: "{start}({text[below.start()..to]})" }
}

// Finds the first / or "per" in the factor that begins at `start`, outside any brackets.
fn find_per(tokens: [Token], start: Size) -> Size? {
  end = end_of_sum(tokens, start)
  if tokens.get(end)?.kind == :per { end } else { none }
}

fn end_of_sum(tokens: [Token], start: Size) -> Size {
  var depth = 0
  for at in start..tokens.size {
    match tokens[at].kind {
      :per | :times | :divided_by | :close if depth == 0 => return at
      :open => depth += 1
      :close => depth -= 1
      else => continue
    }
  }

  tokens.size
}

fn typed(text: Str, token: Token) -> Str { text[token.from..token.to] }

fn is_slash(text: Str, token: Token) -> Bool { typed(text, token) == "/" }
