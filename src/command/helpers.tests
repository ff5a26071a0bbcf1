// What the tests in this folder share. They play whole scripts, and each file has one subject.
import /src/main { play }

pub fn report_of(source: Str) -> Text {
  var printed = ""
  play(source, line => printed.add(line))
  printed
}

const cases = embed "../../cases/"

fn case_file(path: Str) -> Text {
  (_, contents) = cases.first_where(file => file.0 == path) else panic("cases/ has no such file")
  contents.utf8() else panic("a case is UTF-8")
}

// Plays cases/NAME.txt, and expects the whole of cases/NAME.report. After a change of wording,
// cases/refresh.sh rewrites the reports.
pub fn expect_case(name: Str) {
  expect report_of(case_file("{name}.txt")) == case_file("{name}.report")
}
