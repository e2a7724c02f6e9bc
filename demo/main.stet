// A program that uses the package, to validate a form and to scale a chart.
import nonempty { NonEmpty }

data Form { name: Text, password: Text }
data Problem { field: Text, message: Text }

// A rejection can't be made without a reason.
type Verdict = accepted | rejected(NonEmpty<Problem>)

fn validate(form: Form) -> Verdict {
  var problems = List<Problem>()
  if form.name.is_blank() {
    problems.push(Problem { field: "name", message: "is missing" })
  }

  if form.password.char_count() < 8 {
    problems.push(Problem { field: "password", message: "is too short" })
  }

  if not form.password.bytes.any(byte => byte.is_digit()) {
    problems.push(Problem { field: "password", message: "needs a digit" })
  }

  if NonEmpty.from_list(problems) is some(reasons) { :rejected(reasons) } else { :accepted }
}

fn print_verdict(verdict: Verdict) {
  match verdict {
    :accepted => Console.print("Accepted.")
    :rejected(problems) => {
      Console.print("Rejected. Start with the {problems.head().field}.")
      for group in problems.group_by(problem => problem.field).items {
        messages = group.members.map(problem => problem.message)
        Console.print("  The {group.key} {messages.reduce((a, b) => "{a} and {b}")}.")
      }
    }
  }
}

// A series always has a range, so there's no empty chart to handle.
fn print_chart(series: NonEmpty<Int>) {
  low = series.min()
  high = series.max()
  Console.print("From {low} to {high}:")
  for value in series.items {
    width = 1 + (value - low) * 20 / max(high - low, 1)
    Console.print("{"{value}".pad_start(4)} {"#".repeat(width)}")
  }
}

fn main() {
  print_verdict(validate(Form { name: "Ann", password: "7 red herrings" }))
  print_verdict(validate(Form { name: "", password: "fish" }))
  print_chart(NonEmpty(4, [-3, 9, 17, 12]))
}
