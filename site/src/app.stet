import ./board { Board }
import ./journal { Journal }
import ./scales { Scales }
import ./scoreboard { Scoreboard }
import ./status { Status }
import ./toolbar { Toolbar }

view Page() {
  <main class="night dark">
    <header><h1>"Pillars of the Salt Cave"</h1></header>
    <div class="score"><Scoreboard/></div>
    <div class="stage"><Board/></div>
    <Status/>
    <div class="notes"><Scales/><Journal/></div>
    <Toolbar/>
  </main>
}
