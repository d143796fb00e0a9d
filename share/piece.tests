// Like the store's rows, these are written with their piece's version.
data OldRow { piece: PieceV1 }
OldRow is Bytes { is_saved = true }

data Row { piece: Piece }
Row is Bytes { is_saved = true }

// slow/old_book.sh does this with a book that the old build wrote.
test "a piece that was saved in whole millimetres keeps them, even once it's saved again" {
  pickup = Moment.epoch() + 48h
  for mm in 1..=100 {
    was = OldRow { piece: PieceV1 { title: "Vase", thickness: mm, footprint: :large, pickup } }
    row = bytes.try_decode<Row>(bytes.encode(was)) else panic("it can't be read")
    piece = row.piece
    expect piece.title == "Vase" and piece.footprint is :large and piece.pickup == pickup
    expect "{piece.thickness}" == "{mm}" and piece.thickness.remark() is none
    expect piece.thickness.nearest_mm() == mm and cycle_for([piece]) == cycles.for_thickness(mm)
    expect bytes.try_decode<Row>(bytes.encode(row)) == row
  }
}
