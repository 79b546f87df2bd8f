fn chart_of(rows: Str, up_to: Grade? = none) -> Text {
  draw(Deposit.parse("volume,density,grade,phase\n{rows}"), up_to)
}

test "there's a card for each phase, and one for them all" {
  svg = chart_of("1000,2.5,0.5,A\n1000000,2.5,0.8,B")
  expect svg.count(`class="card"`) == 3
  expect svg.contains("2,502,500 t of rock at 0.800% Cu, holding 20,012 t of copper")
}

expect chart_of("1,2,1,A").count(`class="card"`) == 1
expect chart_of("0,2,1,A").contains("No rock")
expect not chart_of("1,2,1,<b>&").contains("<b>")

test "the axis of cutoffs can be set" {
  expect not chart_of("1,2,1,A").contains(">70</text>")
  expect chart_of("1,2,1,A", 65).contains(">70</text>")
}

test "cards stay on the page and don't overlap" {
  count = each(1..8)
  for index in 0..count {
    place = place_of(index, count)
    expect place.left + place.width <= page_width - gap
    if index == 0 { continue }
    before = place_of(index - 1, count)
    expect place.top > before.top + card_height
      or (place.top == before.top and place.left > before.left + before.width)
  }
}
