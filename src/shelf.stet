// Every jigsaw that the server keeps, including the one on the table.
import ./board { Board }
import ./cutting { Cut }
import ./layouts { Layout }
import ./player { Name }

pub const max_jigsaws = 20

pub type Picture = Name

pub data JigsawId { picture: Picture, cut: Cut }
pub data Jigsaw { picture: Picture, layout: Layout }

pub fn Jigsaw.new(id: JigsawId, seed: Int) -> Jigsaw {
  Jigsaw { picture: id.picture, layout: Layout(Board(id.cut, id.cut.scatter(seed))) }
}

pub fn Jigsaw.id(self) -> JigsawId { JigsawId { picture: @picture, cut: @layout.cut } }

pub type Shelf {
  pub readonly jigsaws: List<Jigsaw>,  // in the order that they were cut
  pub readonly table_index: Size,
}
  claim @table_index < @jigsaws.size <= max_jigsaws
  claim every jigsaw in @jigsaws { jigsaw.layout.is_sound() }

// Each jigsaw is laid out on a board first, since it may have come from the disk.
pub fn Shelf.new(jigsaws: [Jigsaw], table_index: Size = 0) -> Shelf {
  if not (table_index < jigsaws.size <= max_jigsaws) { panic("only a valid shelf is saved") }
  Shelf {
    jigsaws: jigsaws.map(jigsaw => Jigsaw { ..jigsaw, layout: Layout(jigsaw.layout.to_board()) }),
    table_index,
  }
}

pub fn Shelf.on_table(self) -> read Jigsaw { @jigsaws[@table_index] }

pub fn Shelf.has_room_for(self, id: JigsawId) -> Bool {
  @jigsaws.size < max_jigsaws
    or @jigsaws.any(jigsaw => jigsaw.id() == id or jigsaw.layout.is_finished())
}

// Notes how the table's jigsaw now lies.
pub fn Shelf.record(edit self, take layout: Layout) {
  proved require layout.is_sound()

  @jigsaws[@table_index].layout = layout
}

// `seed` scatters the pieces, if the jigsaw has to be cut.
pub fn Shelf.put_on_table(edit self, id: JigsawId, seed: Int) {
  if @jigsaws.find_where(jigsaw => jigsaw.id() == id) is some(index) {
    @table_index = index
    return
  }

  if @jigsaws.size == max_jigsaws {
    earliest = @jigsaws.find_where(jigsaw => jigsaw.layout.is_finished())
      else panic("a jigsaw is only chosen if there's room for it")
    _ = @jigsaws.remove(earliest)
  }

  @table_index = @jigsaws.size
  @jigsaws.push(Jigsaw(id, seed))
}
