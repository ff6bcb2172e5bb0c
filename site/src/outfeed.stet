// What's shown once the log has been sawn.
import ./lumber_list { LumberList }

pub view Outfeed() {
  <main class="outfeed"><LumberList/></main>
}
