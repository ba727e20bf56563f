// A row for each count in the report, so that any number can be traced to the people behind it.
import extra/data_table { DataTable, column }
import ../cursor
import ../rules/ledger { Entry }

pub view LedgerTable(entries: List<Entry>) {
  live columns = [
    column("name", "Respondent"),
    column("letter_numbers", "Letters", sortable: false, cell_class: "wrap"),
    column("issue", "Issue", filter: true),
    column("stance", "Stance", filter: true),
    column("source", "Wording", filter: true),
  ]
  live table = data_table.table(entries, entry => "{entry.id}", @columns, default_sort: "name")

  <DataTable table={@table} label="Who was counted" empty="Nobody has been counted yet.">
    view cell(entry, field) {
      if field == "name" {
        <button class="link" on.click={cursor.open_letter(entry.letter_id)}>{entry.name}</button>
      } else {
        "{@table.cell_text(entry, field)}"
      }
    }
  </DataTable>
}
