// The sums behind a bundle's weight, so that a player can check them.
import fields { Fields }
import extra/data_table
import ./bundle { Bundle }
import ./piece { Piece }
import ./wording

data Line { id: Int, name: Text, squares: Text, heaviness: Text, weight: Int }
Line is Fields

fn line_for(id: Int, piece: Piece) -> Line {
  (outer, hollow) = (piece.shape.outer_squares, piece.shape.hole_squares)
  Line {
    id,
    name: wording.name_of(piece),
    squares: if hollow > 0 { "({outer} − {hollow})" } else { "{outer}" },
    heaviness: "× {piece.material.heaviness}",
    weight: piece.weight(),
  }
}

pub view WeighBill(bundle: Bundle) {
  live lines = List
    .filled_by(bundle.pieces.size, i => line_for(i, bundle.pieces[i]))
    .sorted_by(line => -line.weight)
  live columns = [
    data_table.column("name", "Piece", sortable: false, width: 96),
    data_table.column("squares", "Squares", sortable: false, width: 72, numeric: true),
    data_table.column("heaviness", "Each", sortable: false, width: 52, numeric: true),
    data_table.column("weight", "Weight", sortable: false, width: 60, numeric: true),
  ]
  live table = data_table.table(@lines, line => "{line.id}", @columns, is_paged: false)

  <section class="bill">
    <data_table.Table table={@table} label="What each piece weighs" cards={false}/>
    <p class="total">"Whole bundle " <b>{bundle.weight()}</b></p>
  </section>
}
