// Every fish in the school, to sort, search and choose pupils from.
import fields
import extra/data_table { Query }
import ../game
import ../rules/names { name_of }
import ../rules/sardine { Id, temper_of }
import ../rules/season { Season }
import ./button { Button }
import ./meter { Meter }
import ./overlay_dialog { OverlayDialog }

data Entry { id: Int, name: Text, boldness: Int, lamp: Text, strength: Int }
Entry is fields.Fields

fn entry_for(season: Season, id: Id) -> Entry {
  fish = season.sardines[id]
  Entry {
    id,
    name: name_of(id),
    boldness: fish.boldness,
    lamp: fish.lesson?.hue.label else "Untrained",
    strength: fish.lesson?.strength else 0,
  }
}

pub view Roster(season: Season) {
  var query = Query { page_size: 10 }

  live entries = sardine.all_ids().map(id => entry_for(season, id))
  live columns = [
    data_table.column("name", "Name"),
    data_table.column("boldness", "Boldness"),
    data_table.column("strength", "Lesson", also_shows: ["lamp"]),
    data_table.actions_column("Net"),
  ]
  live table = data_table.table(
    @entries,
    entry => "{entry.id}",
    @columns,
    @query,
    default_sort: "-boldness",
    on.query: @query = value,
  )
  live places = season.free_places().with_noun("place", "places")

  <OverlayDialog class="roster" title="Roster" status="{@places} left today">
    <div class="roster-body">
      <data_table.Search table={@table} label="Search by name or lamp"/>
      <data_table.Table table={@table} label="Sardines" cards={false}>
        view cell(entry, field) {
          <Cell season={season} id={Id(entry.id)} field={field}/>
        }
      </data_table.Table>
      <data_table.Footer table={@table}/>
    </div>
  </OverlayDialog>
}

view Cell(season: Season, id: Id, field: Str) {
  live fish = season.sardines[id]
  live is_netted = season.is_netted(id)

  match field {
    "name" => <b>{name_of(id)}</b>
    "boldness" => "{temper_of(@fish.boldness).label} {@fish.boldness}"
    "strength" => <Meter lesson={@fish.lesson}/>
    else => <Button
      class="small"
      class.primary={@is_netted}
      aria-label="{if @is_netted { "Put back" } else { "Net" }} {name_of(id)}"
      is_available={game.can_prepare and season.has_place_for(id)}
      on.press={if @is_netted { game.release(id) } else { game.net(id) }}
    >
      if @is_netted { "Put back" } else { "Net" }
    </Button>
  }
}
