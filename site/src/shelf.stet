// The homemade rampages that "Rampages" lists, most recently used first.
import json { Json }
import ./design { Design }
import ./draft { Draft }

// The par is kept because it's too slow to work out for every tile.
pub data Listed { draft: Draft, par: Int }

pub data Shelf { items: List<Listed> = [] }

Shelf is Json

pub fn Shelf.put_first(edit self, take item: Listed) {
  claim @items
    == [old item] + (old @items).filter(other => other.draft.design != old item.draft.design)

  @remove(item.draft.design)
  @items.insert(0, item)
}

pub fn Shelf.remove(edit self, design: Design) {
  claim @items == (old @items).filter(item => item.draft.design != design)

  @items.retain(item => item.draft.design != design)
}
