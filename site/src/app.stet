import ./board { Board }

view Page() {
  <main class="dark">
    <header><h1>"Follow the Jollof"</h1></header>
    <div class="stage"><Board/></div>
  </main>
}
