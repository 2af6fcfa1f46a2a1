// The scales that a team can size its tasks on.

pub const step_count = 7

// A place on a scale, counted from its smallest size.
pub type Step = Int where 0 <= it < step_count, "That card isn't on the scale."

// How much of the team's capacity a task takes up.
pub type Points = Int where 1 <= it <= 64

pub table Scale | title: Str {
  fibonacci     | "Fibonacci"
  doubling      | "Doubling"
  shirts        | "T-shirts"
}

const fibonacci_points = [1, 2, 3, 5, 8, 13, 21]
const doubling_points = [1, 2, 4, 8, 16, 32, 64]
const shirt_labels: List<Text> = ["XXS", "XS", "S", "M", "L", "XL", "XXL"]

pub fn Scale.points(self, step: Step) -> Points {
  match self {
    :fibonacci | :shirts => fibonacci_points[step]
    :doubling => doubling_points[step]
  }
}

// What's printed on the card.
pub fn Scale.label(self, step: Step) -> Text {
  if self is :shirts { shirt_labels[step] } else { "{@points(step)}" }
}

pub fn Scale.labels(self) -> List<Text> { List.filled_by(step_count, step => @label(step)) }

expect Scale.fibonacci.labels().join(" ") == "1 2 3 5 8 13 21"
expect Scale.doubling.labels().join(" ") == "1 2 4 8 16 32 64"
expect Scale.shirts.label(3) == "M" and Scale.shirts.points(3) == 5
