import test_tabs { css, open_tab }
import server/scenarios
import ./main { play }

with scenarios, test_tabs

test "a visitor sees each stage's price, and what each choice adds to a whole loop" {
  play(() => {
    tab = open_tab("/")
    expect tab.texts(css(".frame .caption")) == ["from $6", "from $12", "from $10", "from $8"]
    expect tab.texts(css(".offer .amount")) == [
      "included", "+$12", "+$24", "included", "+$15", "+$27", "included", "+$4", "+$14",
      "included", "+$6",
    ]

    expect tab.is_visible("Closed for now") and tab.is_visible("Sign in")
  })
}
