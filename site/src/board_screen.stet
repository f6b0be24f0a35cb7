// The first screen: the list, and beside it the bugs that are asking for a place.
import icons { Icon }
import ../../src/board
import ../../src/history
import ./hearings { Hearings }
import ./layout { Shell }
import ./ranking { Ranking }
import ../../src/account
import ./timeline { NewsFeed }

view BoardScreen() at "/" in Shell {
  live listing = await Server.board.listing()
  live queue = await Server.board.queue(none)
  live news = await Server.history.news()
  live me = await Server.account.me()

  <div class="board">
    if @queue.total > 0 {
      <a class="to-hearings" href="#hearings">
        "{@queue.total.with_noun("bug is", "bugs are")} waiting for a hearing"
        <Icon name={icons.arrow_down}/>
      </a>
    }
    <Ranking listing={@listing} may_rank={@me.is_triager}/>
    <Hearings loaded={@queue}/>
    if not @news.is_empty() {
      <div class="stack">
        <h2>"Lately"</h2>
        <NewsFeed news={@news}/>
      </div>
    }
  </div>
}
