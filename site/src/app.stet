// Teach Five Sardines: train a few fish, and see whether they can lead the rest.
import widgets/toasts
import widgets/tooltips
import ./game
import ./views/classroom { Classroom }
import ./views/main_tank { MainTank }
import ./views/welcome { Welcome }

view Page() {
  <div class="page dark">
    <header><h1>"Teach Five Sardines"</h1></header>
    <main>
      <div class="stage">
        <div class="glass"><MainTank/></div>
      </div>
      <aside>
        if game.is_playing { <Classroom/> } else { <Welcome/> }
      </aside>
    </main>
    <toasts.ToastList/>
    <tooltips.Tooltips/>
  </div>
}
