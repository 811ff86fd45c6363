// The counselor's table of apartments.
import time { Date }
import extra/data_table { column }
import ../../src/board { Overview }
import ./apartment_forms { NewApartmentForm }
import ./parts { DueDate }

pub view Board(overviews: List<Overview>, unreached: List<Text>, today: Date) {
  var is_adding = false
  var shows_past = false
  live rows = overviews.filter(it => @shows_past or it.moving_day >= today or it.ordered > 0)
  live columns = [
    column("name", "Apartment", cell_class: "wrap", also_shows: ["residents"]),
    column("moving_day", "Moving day"),
    column("next_deadline", "Next deadline"),
    column("to_choose", "To choose"),
    column("to_order", "To order"),
    column("ordered", "Ordered"),
    column("installed", "Installed"),
    column("late", "Late"),
  ]
  live table = data_table.table(@rows, row => row.id, @columns, default_sort: "moving_day")

  <title>"Apartments"</title>
  <header>
    <h1>"Apartments"</h1>
    <button class="primary" on.click={@is_adding = true}>"Add an apartment"</button>
  </header>
  <div class="row">
    <data_table.Search table={@table}/>
    <label><input type="checkbox" checked={edit @shows_past}/>"Include past moves"</label>
  </div>
  <data_table.Table
    table={@table}
    label="Apartments"
    empty="Nobody is due to move in. Add an apartment to begin."
  >
    view cell(overview, field) {
      match field {
        "name" => <NameCell overview={overview} is_unreached={unreached.has(overview.id)}/>
        "moving_day" => <DueDate day={overview.moving_day} today={today}/>
        "next_deadline" => if overview.next_deadline is some(day) {
          <DueDate day={day} today={today}/>
        } else {
          "None"
        }
        "late" if overview.late > 0 => <span class="badge danger">"{overview.late} late"</span>
        else => "{@table.cell_text(overview, field)}"
      }
    }
  </data_table.Table>
  if @table.page_count > 1 { <data_table.Footer table={@table}/> }
  if @is_adding {
    <NewApartmentForm others={overviews} on.close={@is_adding = false}/>
  }
}

view NameCell(overview: Overview, is_unreached: Bool) {
  <div class="two-lines">
    <a class="row-link" href="/apartments/{overview.id}">{overview.name}</a>
    <small>{overview.residents}</small>
    if not overview.has_household { <small class="soon">"Not invited yet"</small> }
    if is_unreached { <small class="soon">"Nobody gets emails"</small> }
  </div>
}
