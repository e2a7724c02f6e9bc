// A program that uses the package, to validate a form and to scale a chart.
import nonempty { NonEmpty, Verdict }

data Form { name: Text, age: Text, password: Text }
data Account { name: Text, age: Int, password: Text }
data Problem { field: Text, message: Text }

type Checked<T> = Verdict<T, Problem>

fn check_name(name: Str) -> Checked<Text> {
  if name.is_blank() {
    return Verdict.reject(Problem { field: "name", message: "is missing" })
  }

  :passed(name)
}

fn read_age(text: Str) -> Int {
  text.to_int() else fail Problem { field: "age", message: "is not a number" }
}

fn check_adult(age: Int) -> Checked<Int> {
  if age < 18 {
    return Verdict.reject(Problem { field: "age", message: "is under 18" })
  }

  :passed(age)
}

fn check_password(password: Str) -> Checked<Text> {
  var problems = List<Problem>()
  if password.char_count() < 8 {
    problems.push(Problem { field: "password", message: "is too short" })
  }

  if not password.bytes.any(byte => byte.is_digit()) {
    problems.push(Problem { field: "password", message: "needs a digit" })
  }

  Verdict.pass_unless(password, problems)
}

// Every field is checked, so that a person can mend all their mistakes at once.
fn validate(form: Form) -> Checked<Account> {
  Verdict.combine3(
    check_name(form.name),
    Verdict.attempt(() => read_age(form.age)).and_then(check_adult),
    check_password(form.password),
    (name, age, password) => Account { name, age, password },
  )
}

fn print_verdict(verdict: Checked<Account>) {
  match verdict {
    :passed(account) => Console.print("Accepted {account.name}, aged {account.age}.")
    :rejected(problems) => {
      Console.print("Rejected. Start with the {problems.head().field}.")
      for group in problems.group_by(problem => problem.field).items {
        messages = group.members.map(problem => problem.message)
        Console.print("  The {group.key} {messages.reduce((a, b) => "{a} and {b}")}.")
      }
    }
  }
}

// A series always has a range, so there's no empty chart to handle.
fn print_chart(series: NonEmpty<Int>) {
  low = series.min()
  high = series.max()
  Console.print("From {low} to {high}:")
  for value in series.items {
    width = 1 + (value - low) * 20 / max(high - low, 1)
    Console.print("{"{value}".pad_start(4)} {"#".repeat(width)}")
  }
}

fn main() {
  print_verdict(validate(Form { name: "Ann", age: "30", password: "7 red herrings" }))
  print_verdict(validate(Form { name: "Bo", age: "17", password: "herrings" }))
  print_verdict(validate(Form { name: "", age: "x", password: "fish" }))
  print_chart(NonEmpty(4, [-3, 9, 17, 12]))
}
