import ./samples { patrol, speed }

fn measures_row(precautions: [Precaution], shown: Span, columns: Int) -> Text {
  var plot = Frame.new((columns, 1))
  draw_measures(edit plot, 0, divide(shown, columns), precautions)
  plot.text().trim_end()
}

test "the lowest speed is drawn where restrictions overlap" {
  all = [speed(20, 80, 120), patrol(10, 200), speed(60, 40, 160)]
  expect measures_row(all, Span { from: 0, to: 200 }, 20) == " P--60==20==60==P---"
}

type Columns = Int where 1 <= it <= 300

test "a restriction of one yard shows at any scale" (shown: Span, offset: u32, columns: Columns) {
  yard = shown.from + offset % shown.length()
  row = measures_row([speed(60, shown.from, shown.to), speed(5, yard, yard + 1)], shown, columns)
  expect row.contains("5")
}

test "zooming keeps to the line" {
  whole = Span { from: 100, to: 900 }
  expect window(whole, Span { from: 490, to: 510 }, 2) == Span { from: 400, to: 600 }
  expect window(whole, Span { from: 890, to: 900 }, 2) == Span { from: 700, to: 900 }
}

expect milepost_width(880) == 11 and milepost_width(1760) == 6
