import ./board { Board }

view Page() {
  <main class="game dark">
    <Board/>
    <div class="panel"><h1>"Pools for the Tadpoles"</h1></div>
  </main>
}
