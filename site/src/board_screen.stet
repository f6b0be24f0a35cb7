// The first screen: the list, and beside it the bugs that are asking for a place.
import ../../src/board
import ./hearings { Hearings }
import ./layout { Shell }
import ./ranking { Ranking }
import ../../src/account

view BoardScreen() at "/" in Shell {
  live listing = await Server.board.listing()
  live queue = await Server.board.queue()
  live me = await Server.account.me()

  <div class="board">
    <Ranking listing={@listing} may_rank={@me.is_triager}/>
    <Hearings queue={@queue}/>
  </div>
}
