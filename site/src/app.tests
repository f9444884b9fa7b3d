import test_tabs { css, open_tab, wait }

with test_tabs

test "the first tree redraws itself until someone spins it by hand" {
  tab = open_tab("/")
  first = tab.attribute(css(".tree"), "aria-label")
  expect first == "A tree that branches as (((Mena, Bika), Nofy), (Jiro, (Rano, Sira)))"
  wait(2s)
  expect tab.attribute(css(".tree"), "aria-label") != first

  tab.reload()
  tab.click("Spin the branch of Bika, Mena and Nofy")
  wait(5s)
  expect tab.attribute(css(".tree"), "aria-label")
    == "A tree that branches as ((Nofy, (Bika, Mena)), (Jiro, (Rano, Sira)))"
  expect tab.is_visible("Play")
}
