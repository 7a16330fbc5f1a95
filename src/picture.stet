// Draws the bucket in plain ASCII.
import ./bucket { Bucket, Space, rim }

pub fn draw(bucket: Bucket) -> Text {
  var lines = List<Text>()
  for level in reverse 1..=rim {
    cells = List.filled_by(bucket.width(), pile => cell(bucket, Space { pile, level })).join("")
    lines.push(if level == rim { "  {level} \\{cells}/ rim" } else { "  {level} |{cells}|" })
  }

  lines.push("    +{"------".repeat(bucket.width())}+")
  lines.push("  pile  {List.filled_by(bucket.width(), pile => "{pile + 1}").join("     ")}")
  if bucket.crabs().any(crab => bucket.is_wobbly(crab)) {
    lines.push("  A ~crab~ is wobbling, and buckles unless it's braced.")
  }

  lines.join("\n")
}

fn cell(bucket: Bucket, space: Space) -> Text {
  crab = bucket.crab_at(space) else return "      "
  if bucket.is_wobbly(crab) { " ~{crab}~ " } else { " ({crab}) " }
}
