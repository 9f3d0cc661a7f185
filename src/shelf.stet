// Every jigsaw that the server keeps, including the one on the table.
import ./board { Board }
import ./connected { is_one_cluster }
import ./cutting { Cut }
import ./layouts { Layout }
import ./player { Name }

pub const max_jigsaws = 20

pub type Picture = Name

pub data JigsawId { picture: Picture, cut: Cut }
pub data Jigsaw { picture: Picture, layout: Layout }

pub fn Jigsaw.new(id: JigsawId, seed: Int) -> Jigsaw {
  claim result.id() == id and result.layout.is_sound()

  Jigsaw { picture: id.picture, layout: Layout(Board(id.cut, id.cut.scatter(seed))) }
}

pub fn Jigsaw.id(self) -> JigsawId { JigsawId { picture: @picture, cut: @layout.cut } }

pub type Shelf {
  pub readonly jigsaws: List<Jigsaw>,  // in the order that they were cut
  pub readonly table_index: Size,
}
  claim @table_index < @jigsaws.size <= max_jigsaws
  claim every jigsaw in @jigsaws { jigsaw.layout.is_sound() }

  // No edit changes how a jigsaw lies, and an unfinished one is never thrown away.
  claim every pub method {
    every was in old @jigsaws { @jigsaws.has(was) or is_one_cluster(was.layout.leaders) }
  }

// Each jigsaw is laid out on a board first, since it may have come from the disk.
pub fn Shelf.new(jigsaws: [Jigsaw], table_index: Size = 0) -> Shelf {
  if not (table_index < jigsaws.size <= max_jigsaws) { panic("only a valid shelf is saved") }
  Shelf {
    jigsaws: jigsaws.map(jigsaw => Jigsaw { ..jigsaw, layout: Layout(jigsaw.layout.to_board()) }),
    table_index,
  }
}

pub fn Shelf.on_table(self) -> read Jigsaw { @jigsaws[@table_index] }

pub fn Shelf.has_room_for(self, id: JigsawId) -> Bool {
  @jigsaws.size < max_jigsaws
    or @jigsaws.any(jigsaw => jigsaw.id() == id or jigsaw.layout.is_finished())
}

// Returns a copy in which the table's jigsaw lies like this.
pub fn Shelf.with_layout(self, take layout: Layout) -> Shelf {
  proved require layout.is_sound() and layout.cut == @on_table().layout.cut
  claim result.table_index == @table_index and result.jigsaws.size == @jigsaws.size
  claim every index, was in @jigsaws {
    result.jigsaws[index] == if index == @table_index { Jigsaw { ..was, layout } } else { was }
  }

  var jigsaws = @jigsaws
  jigsaws[@table_index].layout = layout
  Shelf { jigsaws, table_index: @table_index }
}

// `seed` scatters the pieces, if the jigsaw has to be cut.
pub fn Shelf.put_on_table(edit self, id: JigsawId, seed: Int) {
  proved require @has_room_for(id)
  claim never panics
  claim @on_table().id() == id

  // Only a finished one makes way, and only on a full shelf.
  claim every was in old @jigsaws {
    @jigsaws.has(was) or (was.layout.is_finished() and @jigsaws.size == max_jigsaws)
  }

  // One that's on the shelf isn't cut again.
  claim if (old @jigsaws).any(was => was.id() == id) { @jigsaws == old @jigsaws }

  if @jigsaws.find_where(jigsaw => jigsaw.id() == id) is some(index) {
    @table_index = index
    return
  }

  if @jigsaws.size == max_jigsaws {
    earliest = @jigsaws.find_where(jigsaw => jigsaw.layout.is_finished())
      else panic("a jigsaw is only chosen if there's room for it")
    _ = @jigsaws.remove(earliest)
  }

  @table_index = @jigsaws.size
  @jigsaws.push(Jigsaw(id, seed))
}
