expect top([0.2, 0.9, 0.5], 2) == [1, 2]
expect top([1.0, 1.0, 1.0], 2) == [0, 1]
expect top([0.2, 0.9], 5) == [1, 0]
expect top([], 3) == []

expect start_with([1, 2, 3], 1) == [1, 2, 3]
expect start_with([1, 2, 3], 3) == [3, 1, 2]
expect start_with([1, 2, 3], 7) == [7, 1, 2]
expect start_with([1], 7) == [7]

expect end_with([1, 2, 3], []) == [1, 2, 3]
expect end_with([1, 2, 3], [7]) == [1, 2, 7]
expect end_with([1, 2, 3], [7, 1]) == [2, 7, 1]
expect end_with([1, 2, 3], [3, 2, 1]) == [3, 2, 1]

type Small = Int where 0 <= it <= 6

test "the top videos are the first ones in a stable sort by score" (
  scores: List<Small>,
  size: Small,
) {
  videos = List.filled_by(scores.size, video => video).sorted_by(video => -scores[video])
  expect top(scores.map(score => F64(score)), size).map(video => Int(video))
    == videos.first_items(size)
}
