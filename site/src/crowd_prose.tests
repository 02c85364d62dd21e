import ./by_hand { written }

fn crowd(apart: Size, together: Size) -> List<Walk> {
  List.filled(apart, Walk(written(:stars, "H/T")))
    + List.filled(together, Walk(written(:stars, "")))
}

test "it's only said that most pairs never meet again if most don't" {
  expect goodnight_piles(crowd(6, 4))[1].contains("Most pairs never meet again")
  expect goodnight_piles(crowd(5, 5))[1].ends_with("quite possible to lose a brother.")
  expect goodnight_piles(crowd(1, 9))[1]
    == "On *1 night*, the white pile, they reach dawn without meeting at all. It’s very hard to lose a brother here."
}

test "it's only said that the gaps have grown if they have" {
  expect gap_piles(:streets, crowd(3, 1), crowd(2, 2))
    .join(" ")
    .contains("The gaps have grown long")
  expect gap_piles(:streets, crowd(2, 2), crowd(2, 2)).join(" ").ends_with("In the lane it was 51.")
}

test "a crowd that never meets has no rate of goodnights" {
  expect goodnight_piles(crowd(3, 0))[0]
    .ends_with("3 nights come to *0 goodnights*. The most in any one night is *0*.")
}
