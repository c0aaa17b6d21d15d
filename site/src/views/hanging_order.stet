// Where each strip goes, in the order that they go up.
import extra/data_table { Query }
import ../rules/hanging { Step }

pub view HangingOrder(steps: List<Step>, has_seam: Bool) {
  live columns = [
    data_table.column("strip", "Strip", sortable: false, cell_class: "card-top"),
    data_table.column("roll", "From roll", sortable: false),
    data_table.column("length", "Length", sortable: false, numeric: true),
    data_table.column("place", "Left edge", sortable: false),
    data_table.column("how", "How", sortable: false, cell_class: "wrap"),
  ]

  // The whole order is one page, so that all of it is printed.
  live table = data_table.table(steps, step => "{step.strip}", @columns, Query {
    page_size: max(steps.size, 1),
  })

  <section class="worksheet hanging" aria-label="Hanging order">
    <h2>"Hanging order"</h2>
    <p>
      if has_seam {
        "Work to the right from the starting strip until you reach the finishing seam, and then go back and work to the left. "
      } else {
        "Begin each run of walls at a plumb line. Work to the right from its starting strip until you reach its end, and then go back and work to the left. "
      }

      "Distances are from the left end of each wall."
    </p>
    <data_table.Table
      table={@table}
      class="sheet"
      label="Strips to hang"
      empty="There's no wall to paper."
    >
      view cell(step, field) {
        if field == "how" and step.has_sliver { <span class="badge danger">"Sliver"</span> " " }
        "{@table.cell_text(step, field)}"
      }
    </data_table.Table>
  </section>
}
