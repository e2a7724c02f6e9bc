// A whole sign-up form, checked as a user would check it.
import nonempty { NonEmpty, Verdict }
import system { FakeLog }
import ./helpers { Checked }

data Form { name: Text, age: Text, password: Text }
data Account { name: Text, age: Int, password: Text }

const ann = Form { name: "Ann", age: "30", password: "7 red herrings" }
const bo = Form { name: "Bo", age: "17", password: "herrings" }
const all_wrong = Form { name: "", age: "x", password: "fish" }

fn check_name(name: Text) -> Checked<Text> {
  if name.is_blank() { Verdict.reject("name is missing") } else { :passed(name) }
}

fn check_number(age: Str) -> Checked<Int> {
  :passed(age.to_int() else return Verdict.reject("age is not a number"))
}

fn check_adult(age: Int) -> Checked<Int> {
  if age >= 18 { :passed(age) } else { Verdict.reject("age is under 18") }
}

fn check_password(password: Text) -> Checked<Text> {
  var problems = List<Text>()
  if password.char_count() < 8 { problems.push("password is too short") }
  if not password.bytes.any(byte => byte.is_digit()) { problems.push("password needs a digit") }
  Verdict.pass_unless(password, problems)
}

// Counts the calls of the functions that a rejection should skip.
data Checker { adult_checks: Int = 0, builds: Int = 0 }

fn Checker.check(edit self, form: Form) -> Checked<Account> {
  checked_age = check_number(form.age).and_then(age => {
    @adult_checks += 1
    check_adult(age)
  })

  Verdict.combine3(
    check_name(form.name),
    checked_age,
    check_password(form.password),
    (name, age, password) => {
      @builds += 1
      Account { name, age, password }
    },
  )
}

test "a good form passes with its checked values" {
  var checker = Checker {}
  expect checker.check(ann) == :passed(Account { name: "Ann", age: 30, password: "7 red herrings" })
  expect checker == Checker { adult_checks: 1, builds: 1 }
}

test "a further step's problem is reported with those of the other fields" {
  var checker = Checker {}
  expect checker.check(bo) == :rejected(NonEmpty("age is under 18", ["password needs a digit"]))
}

test "a bad form gets every problem at once, and no step follows a rejection" {
  var checker = Checker {}
  expect checker.check(all_wrong) is :rejected(problems)
    and problems.items == [
      "name is missing",
      "age is not a number",
      "password is too short",
      "password needs a digit",
    ]
  expect checker == Checker { adult_checks: 0, builds: 0 }
}

test "asking a bad form for its value logs all its problems" with Log = FakeLog.new() {
  var checker = Checker {}
  _ = checker.check(all_wrong).into_value() catch failure { Log.line("error: {failure}") }
  expect Log.lines == [
    `error: Rejection { problems: ["name is missing", "age is not a number", `
      + `"password is too short", "password needs a digit"] }`,
  ]
}

test "each row's problems are relabelled with its position" {
  var checker = Checker {}, calls = 0
  verdict = NonEmpty(bo, [ann, bo]).check_each((form, row) => {
    calls += 1
    checker.check(form).map_problems(problem => (row, problem))
  })

  expect calls == 3
  expect verdict is :rejected(problems)
    and problems.items == [
      (0, "age is under 18"),
      (0, "password needs a digit"),
      (2, "age is under 18"),
      (2, "password needs a digit"),
    ]
}

test "equal problems from different rows are all kept" {
  var checker = Checker {}
  verdict = NonEmpty(bo, [ann, bo]).check_each((form, _) => checker.check(form))
  expect verdict is :rejected(problems)
    and problems.items
      == ["age is under 18", "password needs a digit", "age is under 18", "password needs a digit"]
}
