const usual_size = RectSize { width: 1500, length: 3000 }

fn sizes(rects: [Rect]) -> Text { rects.map(rect => rect.size().text()).join(", ") }

test "a cut divides one piece, and its kerf comes out of the far part" {
  var sheet = Sheet(:stock, usual_size, 2)
  sheet.cut(0, :across, 1000)
  sheet.cut(1, :along, 600)
  expect sheet.pieces.map(piece => piece.rect) == [
    Rect { left: 0, bottom: 0, right: 1000, top: 1500 },
    Rect { left: 1002, bottom: 0, right: 3000, top: 600 },
    Rect { left: 1002, bottom: 602, right: 3000, top: 1500 },
  ]

  sheet.cut(2, :across, 1502)
  expect sheet.cuts.map(cut => Int(cut.distance())) == [1000, 600, 500]
}

test "a cut at the edge may leave nothing beyond it" {
  (at, pieces) = each((2997, "1500 x 2997, 1500 x 1"), (2998, "1500 x 2998"), (2999, "1500 x 2999"))
  var sheet = Sheet(:stock, usual_size, 2)
  sheet.cut(0, :across, at)
  expect sizes(sheet.pieces.map(piece => piece.rect)) == pieces
}

test "a spare piece is kept if it's large enough both ways after the kerf" {
  (x, y, kept) = each(
    (2598, 1198, "1500 x 400, 300 x 2598"),
    (2599, 1198, "300 x 2599"),
    (2598, 1199, "1500 x 400"),
  )

  var sheet = Sheet(:stock, usual_size, 2)
  sheet.cut(0, :across, x)
  sheet.cut(0, :along, y)
  sheet.mark(0, 7)
  expect sheet.plates() == [7]
  expect sizes(sheet.kept(Rules { min_ring_height: 300, min_plate_length: 400 })) == kept
}
