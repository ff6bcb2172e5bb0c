import widgets/toasts
import ./end_view { EndView }
import ./mill
import ./rack { Rack }
import ./rules/lumber { total_dollars }
import ./tally { Tally }
import ./words { money }

view Page() {
  <div class="mill dark">
    <header><h1>"Boards from a Crooked Log"</h1></header>
    <Bench/>
    <toasts.ToastList/>
  </div>
}

view Bench() {
  <main class="bench">
    <Rack/>
    <EndView/>
    <div class="side-panel">
      <Tally/>
      <footer class="till">
        <p><strong id="total">{money(total_dollars(mill.pieces))}</strong></p>
      </footer>
    </div>
  </main>
}
