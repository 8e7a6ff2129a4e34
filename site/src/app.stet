import ./stage { Stage }

view Page() {
  <main class="game dark">
    <section class="panel"><h1>"Frost in the Peach Orchard"</h1></section>
    <div class="stage"><Stage/></div>
  </main>
}
