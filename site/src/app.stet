import ./stage { Stage }

view Page() {
  <main class="game light">
    <header><h1>"Hold On for the Handcart"</h1></header>
    <div class="stage"><Stage/></div>
  </main>
}
