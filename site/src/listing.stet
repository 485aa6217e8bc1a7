// Keeps the shelf of homemade rampages. It's saved apart from their strikes and scores.
import storage
import ./choice { Choice }
import ./design { Design }
import ./draft { Draft }
import ./shelf { Listed, Shelf }

live saved = storage.slot("piglet-shelf", Shelf {})
pub live items = @saved.value.items

// Chapters and wild rampages aren't listed.
pub fn note_use(choice: Choice) {
  :homemade(made, title) = choice else return
  item = Listed { draft: Draft { design: made.design, title }, par: made.rampage.par() }
  @saved.change(it => it.put_first(item))
}

pub fn remove(design: Design) { @saved.change(it => it.remove(design)) }
