// The season that's open, which is saved in the browser. Other files change it only through here.
import storage
import ./rules/example { example_season }

live store = storage.slot("coffee-season", example_season(), area: :unsent)

pub live season = @store.value
pub live board = @season.board
