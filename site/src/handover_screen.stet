// The handover checklist, which the executor ticks off and the heirs can follow.
import fields
import icons { Icon }
import locale
import extra/data_table
import ../../src/estates { Overview }
import ../../src/handover { Basis, Entry }
import ./estate_page { EstatePage }

data Row {
  id: Text,
  label: Text,
  note: Text,
  tip: Text,
  holder_id: Text?,
  recipient: Text,
  basis: Text,
  status: Text,
  is_done: Bool,
}

Row is fields.Fields

table decided_by(basis: Basis) -> Str {
  :will      => "The will"
  :division  => "The division"
  :agreement => "Agreement"
}

fn Row.new(entry: Entry) -> Row {
  description = entry.item.description

  // A label differs from the name only if it has been numbered. Just those belongings show their
  // notes, which tell the executor which is which.
  is_numbered = entry.item.label != description.name
  Row {
    id: entry.item.id,
    label: entry.item.label,
    note: if is_numbered { description.note } else { "" },
    tip: description.kind.handover_tip,
    holder_id: entry.holder_id,
    recipient: entry.recipient,
    basis: decided_by(entry.basis),
    status: entry.handed_over_at.map(at => locale.moment_date(at)) else "Not yet",
    is_done: entry.handed_over_at is not none,
  }
}

view HandoverScreen(id: Text) at "/estates/{id}/handover" in EstatePage {
  live estate = await Server.estates.overview(id)
  live entries = await Server.handover.checklist(id)
  live rows = @entries.map(entry => Row(entry))
  live done = @rows.count(row => row.is_done)
  live columns = [
    data_table.column("label", "Belonging", also_shows: ["note"]),
    data_table.column("recipient", "Goes to", filter: true, width: 220),
    data_table.column("basis", "Decided by", width: 160),
    data_table.column("status", "Handed over", sortable: false, width: 160),
  ]
  live table =
    data_table.table(@rows, row => row.id, @columns, default_sort: "recipient", is_paged: false)

  <title>"Handover · {@estate.details.name}"</title>
  <div class="row spread">
    <h2>
      if @done == @rows.size {
        "Everything has been handed over"
      } else {
        "{@done} of {@rows.size} handed over"
      }
    </h2>
    <button class="screen-only" on.click={Window.print()}>
      <Icon name={icons.printer}/>"Print"
    </button>
  </div>
  <progress aria-label="Handed over" max={@rows.size} value={@done}></progress>
  <div class="row screen-only">
    <data_table.Search table={@table}/>
    <data_table.Filter table={@table} field="recipient"/>
  </div>
  <data_table.Table table={@table} label="Handover checklist">
    view cell(row, field) {
      match field {
        "label" => <Task estate={@estate} row={row}/>
        "status" => <span class="status" class.success={row.is_done}>{row.status}</span>
        else => "{@table.cell_text(row, field)}"
      }
    }
  </data_table.Table>
}

view Task(estate: Overview, row: Row) {
  // A tick shows at once, and goes back if it can't be saved.
  live is_done = Server.handover.set_done.pending_for(row.id)?.is_done else row.is_done

  if estate.allowed.has(:hand_over) {
    <label class="task">
      <input
        type="checkbox"
        aria-label="Handed over {row.label}"
        checked={@is_done}
        on.change={Server.handover.set_done(row.id, estate.id, row.holder_id, checked)}
      />
      <span><LabelAndNote row={row}/><small>{row.tip}</small></span>
    </label>
  } else {
    <div><LabelAndNote row={row}/></div>
  }
}

view LabelAndNote(row: Row) {
  <b>{row.label}</b>
  if not row.note.is_blank() { <span class="note written">{row.note}</span> }
}
