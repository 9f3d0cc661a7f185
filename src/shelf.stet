// Every jigsaw that the server keeps, including the one on the table.
import ./board { Board }
import ./cutting { Cut }
import ./layouts { Layout }
import ./player { Name }

pub const max_jigsaws = 20

pub type Picture = Name

pub data JigsawId { picture: Picture, cut: Cut }
pub data Jigsaw { picture: Picture, layout: Layout }

pub fn Jigsaw.new(id: JigsawId, seed: Int) -> Jigsaw {
  Jigsaw { picture: id.picture, layout: Layout(Board(id.cut, id.cut.scatter(seed))) }
}

pub fn Jigsaw.id(self) -> JigsawId { JigsawId { picture: @picture, cut: @layout.cut } }

pub type Shelf {
  pub readonly jigsaws: List<Jigsaw>,  // in the order that they were cut
  pub readonly table_index: Size,
}

pub fn Shelf.new(take jigsaws: List<Jigsaw>, table_index: Size = 0) -> Shelf {
  Shelf { jigsaws, table_index }
}

pub fn Shelf.on_table(self) -> read Jigsaw { @jigsaws[@table_index] }

pub fn Shelf.has_room_for(self, id: JigsawId) -> Bool {
  @jigsaws.size < max_jigsaws
    or @jigsaws.any(jigsaw => jigsaw.id() == id or jigsaw.layout.is_finished())
}

// Notes how the table's jigsaw now lies.
pub fn Shelf.record(edit self, take layout: Layout) { @jigsaws[@table_index].layout = layout }

// `seed` scatters the pieces, if the jigsaw has to be cut.
pub fn Shelf.put_on_table(edit self, id: JigsawId, seed: Int) {
  if @jigsaws.find_where(jigsaw => jigsaw.id() == id) is some(index) {
    @table_index = index
    return
  }

  if @jigsaws.size == max_jigsaws {
    earliest = @jigsaws.find_where(jigsaw => jigsaw.layout.is_finished())
      else panic("a jigsaw is only chosen if there's room for it")
    _ = @jigsaws.remove(earliest)
  }

  @table_index = @jigsaws.size
  @jigsaws.push(Jigsaw(id, seed))
}
