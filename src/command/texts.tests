// Texts that are hard to tell apart.
import /src/script { ScriptError }
import ./helpers { expect_case, report_of }

test "texts that differ in half of a character don't make a contract" {
  source = """
    contract "pay \\ud83d"
    bob reads "pay \\ud83e"
    """
  expect report_of(source) fails ScriptError { line: 1, .. }
}

test "the report names the very text that was signed, even if that has direction marks" {
  expect report_of(`contract "pay \u200f80\u200e"`)
    .ends_with("\nBoth hold a binding contract on \"pay \\u200f80\\u200e\".\n")
}

test "texts that differ in invisible characters don't look the same" {
  expect_case("texts/invisible")
}
