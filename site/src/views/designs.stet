// The keeper's own shows.
import browser
import icons { Icon }
import widgets/toasts
import ../designer
import ../game
import ../logbook
import ../rules/link
import ../rules/shelf { most_designs }
import ../rules/show { Design }
import ../session
import ./button { Button }
import ./overlay_dialog { OverlayDialog }
import ./playbill { summary }
import ./stars { Stars }

var page_address = "{window.origin}{window.location.pathname}"

action copy_link(address: Text) {
  skip if running

  is_copied = await Clipboard.write(address)
  toasts.show(
    if is_copied { "The link is copied." } else { "Select the link, and copy it from there." }
  )
}

pub view Designs() {
  live designs = logbook.shelf.designs()

  <OverlayDialog class="designs" title="Your shows" status="{@designs.size} of {most_designs}">
    <ul aria-label="Designs" tabindex="-1">
      for design in @designs key design.id { <Listing design={design}/> }
      if @designs.is_empty() {
        <li class="muted">"There are none yet. Try Design a show."</li>
      }
    </ul>
  </OverlayDialog>
}

view Listing(design: Design) {
  live best = logbook.best(:designed(design))
  live address = "{@page_address}?{link.query_for(design)}"

  <li id="design-{design.id}" tabindex="-1">
    <div>
      <h3>{design.title}</h3>
      <Stars total={@best else 0}/>
      <p class="muted">
        {summary(:designed(design))}
        if @best is none { " No best yet." }
      </p>
    </div>
    <div class="controls">
      <button
        class="small"
        aria-label="Play {design.title}"
        on.click={session.choose_show(:designed(design))}
      >
        <Icon name={icons.play}/>"Play"
      </button>
      <Button
        class="small ghost"
        aria-label="Edit {design.title}"
        is_available={not game.is_running}
        on.press={designer.revise(design)}
      >
        <Icon name={icons.pencil}/>"Edit"
      </Button>
      <button
        class="small ghost"
        aria-label="Delete {design.title}"
        on.click={designer.delete(design.id)}
      >
        <Icon name={icons.trash}/>"Delete"
      </button>
    </div>
    <div class="controls sharing">
      <input readonly class="grow" aria-label="Link to {design.title}" value={@address}/>
      <button
        class="small"
        aria-label="Copy the link to {design.title}"
        on.click={copy_link(@address)}
      >
        <Icon name={icons.link}/>"Copy link"
      </button>
    </div>
  </li>
}
