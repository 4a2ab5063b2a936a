// Draws a batch as trays seen from above, with the spare pieces hollow.
import ../rules/product { Shape }
import ../rules/sheet { Batch }

// A larger batch is drawn as one full tray with a count, and then its last tray.
const most_pieces_drawn = 120

pub view Trays(batch: Batch, shape: Shape) {
  <div class="trays" aria-hidden="true">
    if batch.trays > 2 and batch.baked > most_pieces_drawn {
      <Tray size={batch.tray_size} spare={0} shape={shape}/>
      <span class="times">"× {batch.trays - 1} +"</span>
    } else {
      for _full in 1..batch.trays { <Tray size={batch.tray_size} spare={0} shape={shape}/> }
    }
    if batch.trays > 0 {
      <Tray size={batch.tray_size} spare={batch.spare} shape={shape}/>
    }
  </div>
}

view Tray(size: Int, spare: Int, shape: Shape) {
  <div class="tray" data-shape={shape.name} style.--across={pieces_across(size, shape)}>
    for place in 0..size { <i class="piece" class.spare={place >= size - spare}></i> }
  </div>
}

// Long loaves lie side by side. The rest make a full rectangle if one is near enough to a square.
fn pieces_across(size: Int, shape: Shape) -> Int {
  if shape is :baguette | :tin and size <= 12 { return size }
  var across = 1
  while across * across < size { across += 1 }
  for wider in across..=across * 3 / 2 + 1 {
    if size % wider == 0 { return wider }
  }

  across
}

expect pieces_across(8, :boule) == 4
expect pieces_across(15, :croissant) == 5
expect pieces_across(13, :roll) == 4
expect pieces_across(10, :baguette) == 10
