import test_tabs { css, open_tab }

with test_tabs

const drying = css("dialog input[aria-label='Drying']")
const grading = css("dialog input[aria-label='Grading']")

test "a form that was left open doesn't put back an allowance that another tab has lowered" {
  (first, second) = (open_tab("/?view=losses"), open_tab("/"))
  first.click("Allowances")
  first.type(grading, "0.5")
  second.click("Allowances")
  second.type(drying, "1")
  second.click("Save")
  if first.is_visible("Save") { first.click("Save") }
  expect first.texts(css(".stats .muted"))[0] == "5 steps · allowance 1.0%"
}
