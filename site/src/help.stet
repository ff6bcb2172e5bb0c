// The rules, the prices and the keys.
import fields
import icons { Icon }
import extra/data_table { column }
import widgets/shortcuts
import ./keys
import ./rules/board { blade_width, thinnest_to_split }
import ./rules/grades { Grade }
import ./rules/prices { Kind, firewood_under, short_under }
import ./titled_dialog { TitledDialog }
import ./words { money }

data PriceLine { kind: Text, size: Text, clear: Text, select: Text, common: Text, rustic: Text }
PriceLine is fields.Fields

fn price_line(kind: Kind) -> PriceLine {
  PriceLine {
    kind: kind.label,
    size: size_words(kind),
    clear: money(kind.rate(:clear)),
    select: money(kind.rate(:select)),
    common: money(kind.rate(:common)),
    rustic: money(kind.rate(:rustic)),
  }
}

table size_words(kind: Kind) -> Str {
  :wide_plank => "Under 8 cm thick, 25 or more wide"
  :plank      => "Under 8 cm thick, 12 to 24 wide"
  :beam       => "8 cm thick or more"
  :batten     => "Anything smaller"
}

pub view HelpButton() {
  var is_open = false

  <button on.click={@is_open = true}><Icon name={icons.book_open}/>"Rules and prices"</button>
  if @is_open {
    <TitledDialog class="help" title="How to saw a log" on.close={@is_open = false}>
      <Rules/>
      <h3>"Orders"</h3>
      <OrderRules/>
      <h3>"Prices for a cubic meter"</h3>
      <PriceList/>
      <h3>"Keys"</h3>
      <shortcuts.Sheet commands={keys.commands}/>
    </TitledDialog>
  }
}

view Rules() {
  <p>
    "Chalk boards on the end of the log, and get all that you can for them. You saw it only once."
  </p>
  <ul>
    <li><b>"The blade"</b>" takes {blade_width} cm, so boards always keep that far apart."</li>
    <li>
      <b>"The bark"</b>
      " cuts a board down to its longest unbroken run of wood. Under {short_under} cm it's half price,"
      " and under {firewood_under} cm it's firewood."
    </li>
    <li>
      <b>"The knots"</b>
      " in that run set its grade. A sound knot, which is brown, is one point, and a dead one, which is"
      " black, is two. No points is Clear, 1 or 2 is Select, 3 to 5 is Common, and more is Rustic."
    </li>
    <li>
      <b>"Split"</b>
      " saws the picked board's thickness down the middle, into two equal boards. A flat board gives"
      " an upper and a lower one, and any other a left and a right one. It has to be at least"
      " {thinnest_to_split} cm thick. Sizes are whole, so 9 cm and 10 cm both give two of 4."
    </li>
    <li>
      <b>"A tip:"</b>
      " put a beam through the knotty heart, and roll the log until wide planks slip between the branches."
    </li>
  </ul>
}

view OrderRules() {
  <p>
    "Each log has three orders, and they can all be filled at once. Click or drag one to add a board"
    " of its size."
  </p>
  <ul>
    <li>
      <b>"A board suits an order"</b>
      " if its shorter side is exactly that thick, whichever way up it stands, and its width, length"
      " and grade are at least what's asked. All sizes are in centimeters."
    </li>
    <li>
      <b>"The bonus"</b>
      " is paid only when an order has all its boards. Every board fetches its list price too."
    </li>
    <li>
      <b>"A board goes to one order"</b>
      " at most. They're shared out so that the bonuses add up to the most. A tie favors A, then B."
    </li>
    <li><b>"Your rank"</b>" goes by the total, but Master sawyer also needs all three orders."</li>
    <li>
      <b>"The old sawyer's plan"</b>
      " would have filled all three. You can see it once the log is sawn."
    </li>
  </ul>
}

view PriceList() {
  live names: List<data_table.Column> = [
    column("kind", "Kind", sortable: false),
    column("size", "Size", sortable: false),
  ]

  live rates =
    Grade.all.map(grade => column(grade.name, grade.label, sortable: false, numeric: true))
  live table = data_table.table(Kind.all.map(price_line), line => line.kind, @names + @rates)

  <data_table.Table table={@table} label="Prices"/>
}
