part of forecast

// A folder that's made is still there a round later.
proof fn Forecast.stays_made(self, atlas: Atlas, folder: [Text], rounds: Int) {
  claim if @has_after(atlas, folder, rounds) { @has_after(atlas, folder, rounds + 1) }
  decreases rounds

  if rounds > 0 {
    prove every earlier: Place {
      if @has_after(atlas, earlier, rounds - 1) { @has_after(atlas, earlier, rounds) }
    } by {
      @stays_made(atlas, earlier, rounds - 1)
    }
  }
}
