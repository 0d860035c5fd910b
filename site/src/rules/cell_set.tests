test "a set of cells holds just what was added since it was last cleared" (
  before: List<Cell>,
  after: List<Cell>,
) {
  var cells = CellSet()
  for cell in before { cells.add(cell) }
  cells.clear()
  for cell in after { cells.add(cell) }
  expect (before + after).all(cell => cells.has(cell) == after.has(cell))
}
