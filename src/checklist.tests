type Count = Int where 1 <= it <= 40
type Height = Int where 1 <= it <= 15

fn list_of(count: Count, origin: Int) -> Checklist {
  Checklist.new(List.filled_by(count, id => id), origin % count)
}

test "the highlight is always on a screen that's as full as it can be, even after a resize" (
  count: Count,
  origin: u8,
  moves: List<(Move, Height, Height)>,
) {
  var list = list_of(count, origin)
  for (move, height, resized) in moves {
    list.move(move, height)
    for room in [height, resized] {
      (first, end) = list.rows_shown(room)
      expect first <= list.row < end and end - first == min(room, count)
    }
  }
}

test "the rows scroll by a screenful for a page, and only as far as they must for an arrow" (
  count: Count,
  origin: u8,
  height: Height,
  moves: List<Move>,
) {
  var list = list_of(count, origin)
  for move in moves {
    (row, top) = (list.row, list.rows_shown(height).0)
    list.move(move, height)
    stride = match move {
      :up => -1
      :down => 1
      :page_up => -height
      :page_down => height
      :home => -count
      :end => count
    }

    expect list.row == (row + stride).clamp(0, count - 1)
    stays = move is :up | :down and top <= list.row < top + height
    expect list.rows_shown(height).0
      == if stays { top } else { (top + stride).clamp(0, max(count - height, 0)) }
  }
}
