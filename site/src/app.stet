import ./board { Board }
import ./journal { Journal }
import ./new_game { NewGame }
import ./result { Result }
import ./scales { Scales }
import ./scoreboard { Scoreboard }
import ./session
import ./status { Status }
import ./toolbar { Toolbar }

var is_choosing = false

view Page() {
  <main class="night dark">
    <header><h1>"Pillars of the Salt Cave"</h1></header>
    <Scoreboard/>
    <div class="stage">
      <Board/>
      if session.game.is_over() { <Result on.new_game={@is_choosing = true}/> }
    </div>
    <Status/>
    <div class="notes"><Scales/><Journal/></div>
    <Toolbar on.new_game={@is_choosing = true}/>
    if @is_choosing { <NewGame on.close={@is_choosing = false}/> }
  </main>
}
