const styles: Str = embed "../../style.css"

test "the pictures' colors are the ones that the styles give the same names" {
  (name, paint) = each(("night", night), ("panel", panel), ("ink", ink))
  expect styles.contains("--{name}: {paint};")
}
