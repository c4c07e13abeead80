part of queue

// Once the parts are sorted, a run of neighbors with the same square is all of that square.
proof fn each_run_is_a_whole_square(parts: [Part]) {
  require is_by_square(parts)
  decreases parts.size
  claim every run in parts.chunks_by(square_of) { run == parts_of(run[0].square, parts) }

  if parts.size > 0 {
    runs = parts.chunks_by(square_of)
    end = runs[0].size
    prove runs[0] == parts[..end]
    prove runs[1..] == parts[end..].chunks_by(square_of)
    prove every at in 0..end { parts[at].square == parts[0].square }
    prove end == parts.size or parts[end].square != parts[0].square

    // Since they're sorted, the first square never comes back.
    prove every at in end..parts.size { parts[at].square != parts[0].square }
    each_run_is_a_whole_square(parts[end..])
    prove parts_of(parts[0].square, parts[..end]) == parts[..end]
    prove parts_of(parts[0].square, parts[end..]).is_empty()
    prove every run in runs[1..] { run == parts_of(run[0].square, parts) } by {
      prove run[0].square != parts[0].square
      prove parts_of(run[0].square, parts[..end]).is_empty()
    }
  }
}
