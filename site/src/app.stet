import ./board { Board }
import ./scoreboard { Scoreboard }

view Page() {
  <main class="night dark">
    <header><h1>"Pillars of the Salt Cave"</h1></header>
    <div class="score"><Scoreboard/></div>
    <div class="stage"><Board/></div>
  </main>
}
