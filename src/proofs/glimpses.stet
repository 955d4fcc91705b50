// Why a line means only one thing.
part of glimpses

proof fn spells_one_window(text: [u8], design: Design, a: [u8], b: [u8]) {
  require spells_partly(text, design, a), spells_partly(text, design, b)
  claim a == b

  prove every at in 0..a.size { a[at] == b[at] } by {
    (row, column) = (at / design.columns, at % design.columns)
    prove spells_row(text, design, a, row, design.columns)
      and spells_row(text, design, b, row, design.columns)
  }
}
