import ./helpers { Shape, block_of, borrowed }

test "once it's built, the index leaves out the blocks that are far away" {
  // Two ignored blocks, three old rows and three new ones.
  shapes: List<Shape> = [1, 8, 1, 8, 15, 8, 1, 3].map(x => (x, 15, 15))
  blocks = shapes.map(block_of)
  var index = Index.new(borrowed(blocks), old_start: 2, new_start: 5)

  index.note_scanned(scans_before_building * blocks.size - 1)
  expect index.new_rows_near(0) is none
  expect index.blocks_to_scan(2, 2) == 6 and index.blockers_of(2, 2).size == 6

  index.note_scanned(1)
  expect index.new_rows_near(0) == [1, 2]
  expect index.blocks_to_scan(2, 2) == 5
  expect index.blockers_of(2, 2).map(block => block.corner()[0]) == [0, 0, 0]

  // Near the top of the lists, it's still quicker to go through all that's above.
  expect index.blocks_to_scan(0, 1) == 3
}
