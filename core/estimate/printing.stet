// How an estimate is printed.
part of estimate

Estimate is Shown {
  fn text(self) -> Text {
    // The margin has to reach both ends of the interval from the rate as it's shown.
    rate = (@win_rate() * 10_000.0).round() / 10_000.0
    needed = max(@margin_of_error(), confidence.margin_around(@interval(), rate))
    margin = (needed * 10_000.0).ceil() / 10_000.0
    var won = "won {@wins} of {@games} ({percent(rate)} ± {percent(margin)})"
    if @skill > 0 { won.add(" at skill {@skill}") }
    mean = @mean_moves() else return won
    "{won}, in {mean.to_fixed(1)} moves on average"
  }
}

fn percent(share: F64) -> Text { "{(share * 100.0).to_fixed(2)}%" }
