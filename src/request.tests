fn solid(height: Int, width: Int) -> List<Text> { List.filled(height, "#".repeat(width)) }

test "a grid at a limit is read, and one past it is refused" {
  for (height, width) in [(4096, 64), (64, 4096), (512, 512)] {
    expect read_grid("grid", solid(height, width)).marked_count() == 262_144
  }

  for (height, width) in [(4097, 1), (1, 4097), (545, 481)] {
    expect read_grid("grid", solid(height, width)) fails _
  }
}
