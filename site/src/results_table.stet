// Every check and how it came out, in a table that can be sorted.
import fields
import extra/data_table
import ./parts { StatusIcon }
import ./rules/check { Need }
import ./rules/graded { Graded, Status }
import ./rules/wording

pub data Line { number: Int, title: Text, need: Need, status: Status, result: Text }

pub Line is fields.Fields

pub view ResultsTable(rows: [Graded]) {
  live lines = List.filled_by(rows.size, i => Line {
    number: i + 1,
    title: rows[i].check.title(),
    need: rows[i].reported_need(),
    status: rows[i].status(),
    result: wording.marked(rows[i].status().label, rows[i]),
  })

  live columns = [
    data_table.column("title", "Check"),
    data_table.column("need", "Importance"),
    data_table.column("status", "Result"),
  ]

  live table = data_table.table(@lines, line => "{line.number}", @columns)

  <data_table.Table table={@table} label="All the checks" cards={false}>
    view cell(line, field) {
      match field {
        "need" => "{line.need.label}"
        "status" => <span class="outcome">
          <StatusIcon status={line.status}/>{line.result}
        </span>
        else => "{line.title}"
      }
    }
  </data_table.Table>
}
