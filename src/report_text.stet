// A report as text: its regions, then the promises that weren't tested, and then its corrections.

part of report

pub Report is Shown {
  fn text(self) -> Text {
    var lines: List<Text> = if not @is_clean() {
      @regions.map(region => "{region}")
    } else if @untested.is_empty() {
      ["Every promise holds on the grid."]
    } else {
      ["No promise is broken on the grid."]
    }

    for promise in @untested { lines.push("Not tested: {promise}") }
    if @changes.max_by(change => change.distance()) is some(furthest) {
      count = @changes.size.with_noun("result", "results")
      move = "f({inputs_text(furthest.inputs)}) from {furthest.original} to {furthest.corrected}"
      lines.push("Corrected: {count}, the furthest {move}")
    }

    lines.join("\n")
  }
}
