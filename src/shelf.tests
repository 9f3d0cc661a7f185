fn pair(number: Int) -> JigsawId {
  JigsawId { picture: "p{number}", cut: Cut { columns: 2, rows: 1 } }
}

fn full_shelf() -> Shelf {
  Shelf(List.filled_by(20, number => Jigsaw(pair(number), number)))
}

fn Shelf.finish(edit self, id: JigsawId) {
  @put_on_table(id, seed: 0)
  var board = @on_table().layout.to_board()
  expect board.join("gran", 0, 1, 10_000)
  self = @with_layout(Layout(board))
}

test "a jigsaw is known by its picture, columns and rows together" {
  first = Jigsaw(pair(0), seed: 1)
  other = each(pair(1), JigsawId { ..pair(0), cut: Cut { columns: 1, rows: 2 } })
  var shelf = Shelf([first])
  shelf.put_on_table(other, seed: 2)
  expect shelf.on_table().id() == other

  shelf.put_on_table(pair(0), seed: 3)
  expect shelf.on_table() == first and shelf.jigsaws.map(Jigsaw.id) == [pair(0), other]
}

test "twenty unfinished jigsaws leave room only for themselves" {
  expect full_shelf().has_room_for(pair(19)) and not full_shelf().has_room_for(pair(20))
}

test "a 21st displaces the finished one that was cut earliest, even from the table" {
  var shelf = full_shelf()
  for number in each([7, 3], [3, 7]) { shelf.finish(pair(number)) }
  kept = shelf.jigsaws.filter(jigsaw => jigsaw.picture != "p3")
  expect shelf.has_room_for(pair(20))

  shelf.put_on_table(pair(20), seed: 0)
  expect shelf.jigsaws[..19] == kept and shelf.table_index == 19
  expect shelf.on_table().id() == pair(20)
}
