// Keeps the strikes and scores, which every tab shares. progress.stet has their rules.
import storage
import ./choice { Chosen }
import ./listing
import ./progress { Change, Progress }

live saved = storage.slot("piglet-progress", Progress())
pub live progress = @saved.value

pub fn apply(change: Change, played: Chosen) {
  @saved.change(it => it.apply(change, played))
  listing.note_use(played.choice)
}
