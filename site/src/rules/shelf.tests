fn quarto(number: u32) -> SheetId { SheetId { format: :quarto, number } }

test "the next clean sheet is the next number up with no work, and after the last comes the first" {
  var shelf = Shelf {}
  for number in [u32(1), 3, 4, 999_998] {
    shelf.save_step(quarto(number), Work {}, Work { moves: [:turn_over] })
  }

  shelf.save_step(SheetId { format: :sexto, number: 2 }, Work {}, Work { moves: [:turn_over] })
  (from, to) =
    each((u32(1), u32(2)), (2, 5), (5, 6), (999_997, 999_999), (999_999, 2), (4294967295, 2))
  expect shelf.next_clean(quarto(from)) == quarto(to)
}
