// A board on which a cooperative follows each farm's coffee, from its delivery to its sale.
import icons { Icon }
import site
import ./board/screen { BoardScreen }

const config = site.Config { base: "./" }

view Page() {
  <div class="shell">
    <header>
      <a class="brand" href="?"><Icon name={icons.bean}/>"Coffee Lot Shares"</a>
    </header>
    <BoardScreen/>
  </div>
}
