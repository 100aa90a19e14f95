// Teach Five Sardines: train a few fish, and see whether they can lead the rest.
import ./views/main_tank { MainTank }

view Page() {
  <div class="page dark">
    <header><h1>"Teach Five Sardines"</h1></header>
    <main><section class="stage"><div class="glass"><MainTank/></div></section></main>
  </div>
}
