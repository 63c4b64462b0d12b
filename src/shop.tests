import test_tabs { css, open_tab }
import server/scenarios { TestClient, anonymous }
import ./account { joined, signed_in }
import ./main { play }
import ./people { invited }

with scenarios, test_tabs

pub fn edit_shop(animator: TestClient, make_edit: fn(edit Shop)) {
  saved = animator.send(Server.shop.front()).shop
  var edited = copy saved
  make_edit(edit edited)
  _ = animator.send(Server.shop.save(Edit.of(saved, edited)))
}

// Returns the animator.
pub fn open_shop() -> TestClient {
  animator = signed_in("admin")
  edit_shop(animator, shop => { shop.is_open = true })
  animator
}

test "a visitor sees each stage's price, and what each choice adds to a whole loop" {
  play(() => {
    tab = open_tab("/")
    expect tab.texts(css(".frame .caption")) == ["from $6", "from $12", "from $10", "from $8"]
    expect tab.texts(css(".price-card .amount")) == [
      "included", "+$12", "+$24", "included", "+$15", "+$27", "included", "+$4", "+$14",
      "included", "+$6",
    ]

    expect tab.is_visible("Closed for now") and tab.is_visible("Sign in")
  })
}

test "the animator opens the shop, changes a price, and replaces an option" {
  play(() => {
    tab = signed_in("admin").open_tab("/shop")
    tab.click("Open for orders")
    tab.type("Sketch price", "7.50")
    tab.click("Remove Shading")
    tab.click("Remove Three from Characters")
    tab.click("Add an option")
    tab.type(css(".option:last-of-type .option-name input"), "Sparkles")
    tab.type("Sparkles is settled at", "lines")
    tab.type("Sparkles choice 1", "Lots")
    tab.type("Sparkles choice 1 extra", "1.25")
    expect tab.texts(css(".option:last-of-type output")) == ["+$2.50 in all"]
    tab.click("Save shop")

    visitor = open_tab("/", browser: "phone")
    expect visitor.texts(css(".frame .caption"))[0] == "from $7.50"
    expect visitor.texts(css(".price-card h3"))
      == ["Characters", "Length", "Background", "Sparkles"]
    expect visitor.texts(css(".price-card .amount")).last() == "+$2.50"
    expect not visitor.is_visible("Three") and not visitor.is_visible("Closed for now")
  })
}

test "a price below zero is explained, and isn't saved" {
  play(() => {
    tab = signed_in("admin").open_tab("/shop")
    tab.type("Motion price", "-3")
    tab.click("Save shop")
    expect tab.is_visible("Enter a price from 0 to 1,000.")
    expect anonymous().send(Server.shop.front()).shop.prices.base.motion == 12
  })
}

test "neither a client nor a guardian can change the shop" {
  play(() => {
    for person in [joined("ann"), invited("mum", :guardian).0] {
      expect edit_shop(person, shop => { shop.is_open = true }) fails e
        and e.message == "Only the animator can do that."
      expect person.open_tab("/shop").is_visible("Only the animator can do that.")
    }
  })
}
