type Squares = Int where 8 <= it <= 70

test "a piece is about the size that was ordered, and only jars are hollow" (
  seed: u16,
  material: Material,
  squares: Squares,
) {
  var rng = random.new(seed)
  shape = cut(edit rng, Order { material, squares }).shape
  expect 0.8 * F64(squares) <= F64(shape.outer_squares) <= 1.25 * F64(squares)
  expect (shape.hole_squares > 0) == (material.form == :jar)
}

test "a slab is bored as it was ordered" (seed: u16) {
  var rng = random.new(seed)
  (squares, bore) = each((16, 1), (20, 3), (70, 12))
  expect cut(edit rng, Order { material: :gray_salt, squares, bore }).shape.hole_squares == bore
}
