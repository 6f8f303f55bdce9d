test "display names, comments and the names of groups aren't addresses" {
  value = each(
    `"a@bank.example" <Ann@x.example> (b@bank.example)`,
    `a@bank.example <Ann@x.example>`,
    `"Lee, \" <a@bank.example>, Ann" <Ann@x.example>`,
    `=?utf-8?q?a=40bank.example=2C?= <Ann@x.example>`,
    `(a (nested, b@bank.example) \) <c@bank.example>) Ann@x.example`,
    `Ann(her account)@x.example(her host)`,
    `"a@bank.example": Ann@x.example;`,
    `"a@bank.example", Ann@x.example`,
  )
  expect all_in(value) == ["Ann@x.example"] and first_in(value) == "Ann@x.example"
}

test "a field may have several addresses, in groups or not" {
  expect all_in("a@x, Bo <b@y>,, Us: c@z, d@z;, e@[10.0.0.1]")
    == ["a@x", "b@y", "c@z", "d@z", "e@[10.0.0.1]"]
}

test "an address with no domain, or with no closing bracket, is ignored" {
  value = each("", "root", "Ann Lee", "Ann <>", "ann@", "ann@.x", "nobody:;", "Ann <ann@x")
  expect all_in(value).is_empty() and first_in(value) is none
  expect all_in("bob@y, {value}") == ["bob@y"]
}

test "the first address keeps its case and its quotation marks" {
  written = each("Ann@X.example", `"ann"@x`, `"a..b"@x`, `"ann lee"@x`, `"a@bank.example"@x`)
  expect first_in("Ann <{written}>, \"bob\"@y") == written
}
