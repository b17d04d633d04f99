// The public failure of `complete`, for fixed values whose names are all known.

// Why `complete` has no configuration to give.
pub type NoCompletion =
  // The combinations at these positions are enough to rule out the fixed values.
  | impossible(combinations: List<Int>)
  // The budget ran out first.
  | undecided

NoCompletion is Shown {
  fn text(self) -> Text {
    match self {
      :impossible([only]) => "every completion is forbidden by combination {only}"
      :impossible(positions) => {
        numbers = positions.map(position => "{position}").join(", ")
        "every completion is forbidden by one of the combinations {numbers}"
      }
      :undecided => "the budget ran out before the best completion was found"
    }
  }
}
