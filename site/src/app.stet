import ./board { Board }

view Page() {
  <main class="night dark">
    <div class="stage"><Board/></div>
    <h1>"Pillars of the Salt Cave"</h1>
  </main>
}
