// The count that's under way, which is saved in the browser and shared by its tabs.
import json { Json }
import storage
import ./rules/stocktake { Stocktake }

data Saved is Json { stocktake: Stocktake? = none }

// A count is hours of work, so it's kept in the area that outlasts a crash.
live saved = storage.slot("stocktake", Saved {}, area: :unsent)

pub live current = @saved.value.stocktake
pub live is_unreadable = @saved.is_unreadable

// If another tab has just begun a count, that one is kept.
pub fn begin(stocktake: Stocktake) {
  @saved.change(it => if it.stocktake is none { it = Saved { stocktake } })
}

pub fn discard() { @saved.set(Saved {}) }
