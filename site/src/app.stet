import ./views/stage { Stage }

view Page() {
  <main class="game dark">
    <header><h1>"Mend Anansi’s Pot"</h1></header>
    <Stage/>
  </main>
}
