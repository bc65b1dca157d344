// The whole register, with where each household stands and why.
import fields
import icons { Icon }
import extra/data_table
import ../desk
import ../explain
import ../rules/search { Prospect }
import ../words
import ./entry_form
import ./file { FileLink }

data Line { id: Int, name: Text, standing: Text, why: Text, ceiling: Int }
Line is fields.Fields

fn line_for(prospect: Prospect) -> Line {
  household = prospect.profile.household
  Line {
    id: prospect.id,
    name: desk.full_name(prospect.id),
    standing: words.standing(prospect.standing(desk.house, desk.price)),
    why: explain.why_standing(prospect, desk.house, desk.price),
    ceiling: household.ceiling(),
  }
}

pub view RegisterTable() {
  live columns = [
    data_table.column("name", "Household", width: 155),
    data_table.column("standing", "Standing", filter: true, width: 165),
    data_table.column("why", "Why", sortable: false),
    data_table.column("ceiling", "Ceiling", width: 90, numeric: true),
  ]
  live lines = desk.prospects.map(prospect => line_for(prospect))
  live table =
    data_table.table(@lines, line => "{line.id}", @columns, default_sort: "name", is_paged: false)

  <div class="panel register">
    <div class="row">
      <data_table.Search table={@table} label="Search the register"/>
      <data_table.Filter table={@table} field="standing"/>
      <button class="primary end" on.click={entry_form.open(:new_buyer)}>
        <Icon name={icons.user_plus}/>"Add a buyer"
      </button>
    </div>
    <data_table.Table table={@table} label="Register">
      view cell(line, field) {
        match field {
          "name" => <b><FileLink household={desk.prospect(line.id).profile.household}/></b>
          "why" => <span class="why">{line.why}</span>
          "ceiling" => "{words.pounds(line.ceiling)}"
          else => "{line.standing}"
        }
      }
    </data_table.Table>
  </div>
}
