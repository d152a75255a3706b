// Every finding so far, in a table to sort and filter until a pattern shows.
import fields
import extra/data_table { column }
import ../notebook
import ../rules/evidence { Finding }
import ../rules/situation { Cell }
import ../rules/wording
import ./pictures { PlantIcon }

data Note {
  center: Cell,
  cell: Text,
  setting: Text,
  ferns: Int,
  bells: Int,
  puffs: Int,
  plants: Int,
  fate: Text,
  fit: Text,
  is_explained: Bool,
}

Note is fields.Fields

fn note_of(finding: Finding, is_explained: Bool) -> Note {
  here = finding.situation
  Note {
    center: here.center,
    cell: here.center.title,
    setting: wording.setting(here),
    ferns: here.ferns,
    bells: here.bells,
    puffs: here.puffs,
    plants: here.crowd(),
    fate: wording.fate(here.center, finding.outcome),
    fit: if is_explained { "Fits" } else { "Unexplained" },
    is_explained,
  }
}

fn id_of(note: Note) -> Text { "{note.cell} {note.ferns} {note.bells} {note.puffs}" }

pub view FieldNotes() {
  live notes = notebook.findings.map(it => note_of(it, not notebook.unexplained.has(it)))
  live columns = [
    column("cell", "Cell", filter: true, width: 150),
    column("ferns", "Ferns", width: 84, cell_class: "wide-only"),
    column("bells", "Bells", width: 84, cell_class: "wide-only"),
    column("puffs", "Puffs", width: 84, cell_class: "wide-only"),
    column("plants", "All", width: 84, cell_class: "wide-only"),
    column("fate", "Outcome", filter: true, width: 210),
    column("fit", "Theory", filter: true, width: 120),
  ]
  live table =
    data_table.table(@notes, id_of, @columns, default_sort: "-fit,cell,fate", is_paged: false)

  <div class="notes">
    <div class="row">
      <p class="muted">
        "Each situation that you've seen, with its neighbors and what came of it."
      </p>
      for field in ["cell", "fate", "fit"] { <data_table.Filter table={@table} field={field}/> }
    </div>
    <data_table.Table
      table={@table}
      label="Findings"
      class="findings"
      empty="Nothing here yet. Each trial adds what it shows."
    >
      view cell(note, field) {
        match field {
          "cell" => <Subject note={note}/>
          "fit" => <span class={if note.is_explained { "muted" } else { "wrong" }}>
            {note.fit}
          </span>
          "ferns" => <Neighbors plant={:fern} count={note.ferns}/>
          "bells" => <Neighbors plant={:bell} count={note.bells}/>
          "puffs" => <Neighbors plant={:puff} count={note.puffs}/>
          else => "{@table.cell_text(note, field)}"
        }
      }
    </data_table.Table>
  </div>
}

// A phone has no room for the counts' columns, so there they're put into words.
view Subject(note: Note) {
  <span class="cell">
    <PlantIcon plant={note.center}/>
    <span class="wide-only">{note.cell}</span>
    <span class="narrow-only">{note.setting}</span>
  </span>
}

view Neighbors(plant: Cell, count: Int) {
  <span class="neighbors {plant.name}" class.present={count > 0}>"{count}"</span>
}
