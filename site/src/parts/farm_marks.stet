// Each farm has a color, which marks its part of every lot.
import ../books
import ../rules/shares { FarmId, Shares }

const colors = 10

pub fn color_of(farm: FarmId) -> Int { Int(farm) % colors }

pub view FarmName(farm: FarmId) {
  <span class="farm-name farm-{color_of(farm)}">{books.season.name_of(farm)}</span>
}

// A bar with a stripe for each farm. If one is `followed`, the others fade.
pub view ShareBar(shares: Shares, followed: FarmId? = none) {
  <div class="share-bar" aria-hidden="true">
    for (farm, amount) in shares.ranked() key farm {
      <span
        class="farm-{color_of(farm)}"
        class.faded={followed is not none and followed != farm}
        style.flex-grow={amount}
      ></span>
    }
  </div>
}
