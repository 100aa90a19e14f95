// The keeper's own shows.
import icons { Icon }
import widgets/dialog
import ../designer
import ../game
import ../logbook
import ../rules/shelf { most_designs }
import ../rules/show { Design }
import ./button { Button }
import ./playbill { summary }
import ./stars { Stars }

action delete(design: Design) {
  skip if running

  is_sure = await dialog.confirm(
    "Delete {design.title}?",
    detail: "Its course and its best tally will be lost.",
    accept: "Delete",
    is_destructive: true,
  )
  if is_sure { logbook.delete_design(design.id) }
}

pub view Designs() {
  live designs = logbook.shelf.designs()

  <dialog.Dialog class="designs" aria-label="Your shows" on.close={game.show_overlay(none)}>
    <div class="controls">
      <h2>"Your shows"</h2>
      <p class="muted grow" role="status">"{@designs.size} of {most_designs}"</p>
      <button class="ghost icon" aria-label="Close" on.click={game.show_overlay(none)}>
        <Icon name={icons.x}/>
      </button>
    </div>
    <ul aria-label="Designs" tabindex="-1">
      for design in @designs key design.id { <Listing design={design}/> }
      if @designs.is_empty() {
        <li class="muted">"There are none yet. Try Design a show."</li>
      }
    </ul>
  </dialog.Dialog>
}

view Listing(design: Design) {
  live best = logbook.best(:designed(design))

  <li>
    <div>
      <h3>{design.title}</h3>
      <Stars total={@best else 0}/>
      <p class="muted">
        {summary(:designed(design))}
        if @best is none { " No best yet." }
      </p>
    </div>
    <div class="controls">
      <button
        class="small"
        aria-label="Play {design.title}"
        on.click={game.choose_show(:designed(design))}
      >
        <Icon name={icons.play}/>"Play"
      </button>
      <Button
        class="small ghost"
        aria-label="Edit {design.title}"
        is_available={not game.is_running}
        on.press={designer.revise(design)}
      >
        <Icon name={icons.pencil}/>"Edit"
      </Button>
      <button class="small ghost" aria-label="Delete {design.title}" on.click={delete(design)}>
        <Icon name={icons.trash}/>"Delete"
      </button>
    </div>
  </li>
}
