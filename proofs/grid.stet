// Why no two keys of a Grid share a cell.

part of grid

spec fn room_of(entries: Table<Range, Rooms>, range: Range, size: u32) -> Room {
  opaque
  rooms = entries.entry(range) else return no_room
  if size < sizes_per_entry and rooms.only[size] != no_place { rooms.room(size) } else { no_room }
}

spec fn Room.width(self) -> Int {
  if @only == every_place { places_per_room } else { 1 }
}

// Where a place's cell is in a room, if it has one.
spec fn Room.offset(self, place: u32) -> Int? {
  if @only == every_place { return place % places_per_room }
  if @only == place % places_per_room { 0 } else { none }
}

spec fn owns_its_rooms<V: Owned>(
  entries: Table<Range, Rooms>,
  cells: Pool<V>,
  owners: SpecMap<u32, (Range, u32)>,
) -> Bool {
  every range: Range {
    every size: u32 {
      room = room_of(entries, range, size)
      if room.only != no_place {
        (room.only == every_place or room.only < places_per_room)
          and cells.width(room.start) == room.width()
          and owners.get(room.start) == (range, size)
      }
    }
  }
}

spec fn are_vacant<V: Owned>(
  rooms: Vacancies,
  width: Int,
  cells: Pool<V>,
  owners: SpecMap<u32, (Range, u32)>,
  blank: V,
) -> Bool {
  (every room: u32 {
    not rooms.has(room) or (cells.width(room) == width and not owners.has(room))
  })
    and every room: u32 {
      every at in 0..width {
        not rooms.has(room) or identical(cells.item(room, at), some(blank))
      }
    }
}

// Whether a grid has another's rooms and what's in them, but for one size that has a new room.
spec fn Grid.has_rooms_of(self, was: Grid<V>, range: Range, size: u32, room: Room) -> Bool {
  identical(@blank, was.blank) and every other: Range {
    every other_size: u32 {
      kept = room_of(was.entries, other, other_size)
      if other == range and other_size == size {
        room_of(@entries, other, other_size) == room
      } else {
        room_of(@entries, other, other_size) == kept and every at: Int {
          kept.only == no_place
            or identical(@cells.item(kept.start, at), was.cells.item(kept.start, at))
        }
      }
    }
  }
}
