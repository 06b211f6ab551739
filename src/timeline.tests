type Width = Int where 1 <= it <= 500
type Step = slide(i8) | zoom(Zoom) | move_to(Sample) | resize(Width)

fn scales_after(zooms: [Zoom], columns: Columns) -> List<Int> {
  var timeline = Timeline(), scales = List<Int>()
  for zoom in zooms {
    timeline.zoom(zoom, columns)
    scales.push(timeline.window(columns).scale)
  }

  scales
}

test "it starts with the whole record in view" (columns: Width) {
  window = Timeline().window(columns)
  expect window.column_of(0) == 0 and window.column_of(sample_count - 1) is not none
}

test "zooming goes in to single samples, and out again by the same steps" {
  scales = scales_after(List.filled(7, Zoom.closer) + List.filled(7, Zoom.farther), 38)
  expect scales == [50, 25, 10, 5, 2, 1, 1, 2, 5, 10, 25, 50, 106, 106]
  expect scales_after([:closer, :closer, :whole_record], 38) == [50, 25, 106]
}

test "zooming centers the cursor" {
  var timeline = Timeline()
  timeline.move_to(2013, 40)
  for _ in 0..6 {
    timeline.zoom(:closer, 40)
    expect timeline.window(40).column_of(2013) == 20
  }
}

test "the traces stay still until the cursor nears a side" {
  var timeline = Timeline()
  timeline.move_to(2000, 40)
  for _ in 0..3 { timeline.zoom(:closer, 40) }
  before = timeline.window(40)
  timeline.slide(14, 40)
  expect timeline.cursor == 2140 and timeline.window(40) == before
  timeline.slide(1, 40)
  timeline.slide(-5, 40)
  expect timeline.window(40).first_bin == before.first_bin + 1
}

test "the cursor stops at each end of the record" {
  var timeline = Timeline()
  timeline.slide(-1, 40)
  expect timeline.cursor == 0
  timeline.slide(127, 40)
  expect timeline.cursor == sample_count - 1
}

test "the cursor is always in a column that shows its sample" (steps: List<Step>) {
  var timeline = Timeline(), columns: Columns = 40
  for step in steps {
    match step {
      :slide(count) => timeline.slide(count, columns)
      :zoom(zoom) => timeline.zoom(zoom, columns)
      :move_to(sample) => timeline.move_to(sample, columns)
      :resize(width) => columns = width
    }

    window = timeline.window(columns)
    (start, end) = window.samples_in(window.column_of(timeline.cursor) else panic("out of view"))
    expect start <= timeline.cursor < end
  }
}
