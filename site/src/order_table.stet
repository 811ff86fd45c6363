// What's selected in each category, for one apartment or for the whole village.
import fields
import time { Date }
import extra/data_table { Column, PageSize, Query, column }
import ../../src/decisions { Decision }
import ../../src/option { Money }
import ../../src/orders { Line }
import ./order_buttons { OrderButtons }
import ./parts { DueDate, StatusBadge, Swatch }
import ./wording { short_date }

// The parts of a line that the table sorts and searches by.
data Row {
  id: Text,
  apartment: Text,
  category: Text,
  option: Text,
  cost: Money,
  status: Text,
  order_by: Date?,
  placed: Date?,
  ready: Date?,
}

Row is fields.Fields

fn Row.new(line: Line) -> Row {
  Decision { id, name, standing, selected, ready_day, .. } = line.decision
  is_ordered = standing.ordered_on is not none
  Row {
    id,
    apartment: line.apartment,
    category: name,
    option: selected.option.name,
    cost: selected.option.extra_cost,
    status: wording.status(line.decision),
    order_by: if is_ordered { none } else { selected.last_day },
    placed: standing.ordered_on,
    ready: if is_ordered { ready_day } else { none },
  }
}

fn columns_for(rows: [Row], names_apartments: Bool, has_buttons: Bool) -> List<Column> {
  var columns: List<Column> = [
    column("option", "Option", cell_class: "wrap", also_shows: ["category"]),
    if names_apartments { column("apartment", "Apartment") } else { column("cost", "Cost") },
    column("status", "Status"),
  ]
  if rows.any(row => row.order_by is not none) { columns.push(column("order_by", "Order by")) }
  if rows.any(row => row.placed is not none) { columns.push(column("placed", "Placed")) }
  columns.push(column("ready", "Ready"))
  if has_buttons { columns.push(data_table.actions_column("Order", width: 220)) }
  columns
}

pub view OrderTable(
  lines: List<Line>,
  label: Str,
  empty: Str,
  today: Date,
  currency: Text,
  is_counselor: Bool,
  names_apartments: Bool = false,
  page_size: PageSize = 25,
) {
  var query = Query { page_size }
  live rows = lines.map(line => Row(line))
  live decisions = Map.of(lines, line => (line.decision.id, line.decision))
  live columns = columns_for(@rows, names_apartments, has_buttons: is_counselor)
  live table = data_table.table(@rows, row => row.id, @columns, @query, on.query: @query = value)

  // An empty table would still draw its headings, and on a phone its controls for sorting.
  if lines.is_empty() {
    <p class="muted">{empty}</p>
    return
  }

  <data_table.Table table={@table} label={label}>
    view cell(row, field) {
      decision = @decisions.get(row.id) else return
      match field {
        "option" => <OptionCell decision={decision}/>
        "apartment" => <a href="/apartments/{decision.standing.apartment_id}?tab=summary">
          {row.apartment}
        </a>
        "cost" => "{wording.price(row.cost, currency)}"
        "status" => <StatusBadge decision={decision}/>
        "order_by" => if row.order_by is some(day) { <DueDate day={day} today={today}/> }
        "placed" => if row.placed is some(day) { {short_date(day, today)} }
        "ready" => <ReadyCell decision={decision} today={today}/>
        else => <OrderButtons
          key={decision.id}
          decision={decision}
          apartment={row.apartment}
          today={today}
        />
      }
    }
  </data_table.Table>
  if @table.page_count > 1 {
    <data_table.Footer table={@table} label="Pages of {label}"/>
  }
}

view OptionCell(decision: Decision) {
  <div class="with-swatch">
    <Swatch option={decision.selected.option}/>
    <div class="two-lines">{decision.selected.option.name}<small>{decision.name}</small></div>
  </div>
}

view ReadyCell(decision: Decision, today: Date) {
  <div class="two-lines">
    if decision.standing.installed_on is some(day) {
      "Installed {short_date(day, today)}"
    } else if decision.is_past_due {
      "Was due {short_date(decision.ready_day, today)}"
    } else if decision.standing.stage is :ordered {
      {short_date(decision.ready_day, today)}
      if decision.standing.promised_for is not none { <small>"as promised"</small> }
    } else {
      <span class="muted">"Not ordered"</span>
    }
    if decision.standing.days_late > 0 {
      <small class="overdue">"{wording.days(decision.standing.days_late)} late"</small>
    }
  </div>
}
