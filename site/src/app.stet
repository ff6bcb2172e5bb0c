import ./end_view { EndView }

view Page() {
  <div class="mill dark">
    <header><h1>"Boards from a Crooked Log"</h1></header>
    <main class="bench"><EndView/></main>
  </div>
}
